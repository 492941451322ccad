// Stopping work by hand.
import json
import server/scenarios
import ../main { with_server }
import ../samples { separator_b }
import ./calls { bad_reasons, because, logged, refusal, tags_in }
import ./crew { muster, report }

test "a stop withdraws the issue, and leaves the valves signed" with scenarios {
  with_server(() => {
    crew = muster()
    (ola, dag, id) = (crew.setter, crew.day_lead, crew.submit(separator_b()).text_at("id"))
    (permit, gas) = ("/permits/{id}", because("Smell of gas"))
    expect refusal(ola, "{permit}/stop", gas) == "409 not_issued"
    crew.isolate(id, separator_b())
    expect refusal(ola, "{permit}/stop", gas) == "409 not_issued"
    crew.put_to_work(id, dag)
    for body in bad_reasons() { expect ola.post("{permit}/stop", body).status() == 400 }
    expect refusal(crew.admin, "{permit}/stop", gas) == "403 wrong_role"
    expect refusal(ola, "/permits/none/stop", gas) == "404 not_found"

    valves = ola.get(permit).json_at("valves")
    stopped = ola.post("{permit}/stop", gas)
    expect stopped.status() == 200 and stopped.text_at("status") == "stopped"
    expect stopped.json_at("valves") == valves and not stopped.contains(`"issue"`)
    log = ola.get("/log?permit={id}")
    expect logged(log)[24..] == ["ola stop"] and log.text_at("entries.24.reason") == "Smell of gas"
    expect stopped.json_at("stopped")
      == json.object()
        .put("by", "ola")
        .put("at", log.text_at("entries.24.at"))
        .put("reason", "Smell of gas")
        .finish()

    expect refusal(dag, "{permit}/accept") == "409 not_issued"
    crew.put_to_work(id, dag)
    expect not dag.get(permit).contains("stopped")
    expect dag.post("{permit}/finish", "").text_at("status") == "finished"
    expect refusal(ola, "{permit}/stop", gas) == "409 ended"
  })
}

test "a permit that's stopped before work begins can be canceled" with scenarios {
  with_server(() => {
    crew = muster()
    id = crew.prepare(separator_b())
    _ = crew.issue(id, "dag")
    for client in [crew.planner, crew.setter, crew.authority, crew.night_lead] {
      stopped = client.post("/permits/{id}/stop", because("ø".repeat(250)))
      expect stopped.text_at("stopped.by") == client.name
    }

    canceled = crew.planner.post("/permits/{id}/cancel", "")
    expect canceled.text_at("status") == "canceled" and not canceled.contains("stopped")
  })
}

test "a stop replaces the one that a report made, and leaves the failure" with scenarios {
  with_server(() => {
    crew = muster()
    (pia, permit) = (crew.planner, "/permits/{crew.start_work(separator_b())}")
    report(crew.verifier, "V-201")
    expect pia.get(permit).text_at("stopped.tag") == "V-201"

    stopped = pia.post("{permit}/stop", because("Gas"))
    expect stopped.status() == 200 and not stopped.json_at("stopped").contains("tag")
    expect stopped.text_at("stopped.by") == "pia" and stopped.text_at("stopped.reason") == "Gas"
    expect tags_in(pia.get("/failures").json_at("failures")) == ["V-201"]
  })
}

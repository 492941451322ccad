// Reporting and clearing failed valves, and whom to call back.
import json
import server/scenarios { kill, start, wait }
import ../main { with_server }
import ../plans { Plan }
import ../samples { around_crossover, platform_json, separator_a_unbled, separator_b }
import ./calls {
  Write, application, bad_reasons, because, closed, leaking, logged, open, race, refusal, repaired,
  statuses_of, tags_in, tags_where, waits_for_d_202,
}
import ./crew { Crew, muster, report, restore_valve }

// Each failed valve's tag, and then whom to call back.
fn Crew.call_backs(self) -> List<Text> {
  json.parse(@planner.get("/failures").body).at("failures").items().map(failure => {
    names: List<Text> = failure.at("call_back").items().map(name => name.text())
    ([failure.at("tag").text()] + names).join(" ")
  })
}

test "a failed barrier stops its crew until it's cleared, isolated, issued and accepted"
    with scenarios {
  with_server(() => {
    crew = muster()
    (ola, vera, astrid) = (crew.setter, crew.verifier, crew.authority)
    a = crew.start_work_by(crew.night_lead, separator_a_unbled())
    b = crew.start_work(separator_b())
    permit = "/permits/{b}"
    report(vera, "V-201")
    expect crew.status(a) == "working" and crew.status(b) == "stopped"
    shown = ola.get(permit)
    expect ["by", "reason", "tag"].map(field => shown.text_at("stopped.{field}"))
      == ["vera", "Leaking", "V-201"]
    expect crew.unsigned(b) == ["V-201", "D-202"]

    for step in ["accept", "finish"] {
      expect refusal(crew.day_lead, "{permit}/{step}") == "409 not_issued"
    }

    expect refusal(astrid, "{permit}/issue", `{"crew_lead":"dag"}`) == "409 not_isolated"
    expect refusal(astrid, "{permit}/cancel") == "409 work_has_begun"
    expect refusal(ola, "{permit}/valves/D-202/take") == "409 barriers_first"
    expect ola.post("{permit}/valves/V-201/take", "").status() == 200
    expect ola.post("{permit}/valves/V-201/set", closed).status() == 200
    expect refusal(ola, "{permit}/valves/V-201/verify", closed) == "409 same_operator"
    expect refusal(vera, "{permit}/valves/V-201/verify", closed) == "409 valve_failed"
    expect vera.post("{permit}/valves/V-201/verify", closed).json_at("details") == `["V-201"]`

    expect refusal(vera, "/valves/V-201/clear", repaired) == "403 wrong_role"
    expect astrid.post("/valves/V-201/clear", repaired).status() == 204
    expect refusal(astrid, "/valves/V-201/clear", repaired) == "409 not_failed"
    log = ola.get("/log?permit={b}")
    expect logged(log)[24..] == ["vera report", "ola take", "ola set", "astrid clear"]
    for (line, reason) in [("entries.24", "Leaking"), ("entries.27", "Repaired")] {
      expect log.text_at("{line}.tag") == "V-201" and log.text_at("{line}.reason") == reason
    }

    expect vera.post("{permit}/valves/V-201/verify", closed).status() == 200
    crew.isolate(b, Plan { ..separator_b(), close: [] })
    expect crew.status(b) == "stopped"
    crew.put_to_work(b, crew.day_lead)
  })
}

test "a failure outlasts a new drawing, and keeps its valve out of new plans" with scenarios {
  with_server(() => {
    crew = muster()
    (pia, plan) = (crew.planner, json.encode(separator_b()))
    expect refusal(pia, "/valves/V-999/report", leaking) == "404 not_found"
    expect refusal(crew.authority, "/valves/V-999/clear", repaired) == "409 not_failed"
    expect refusal(crew.admin, "/valves/V-203/report", leaking) == "403 wrong_role"
    report(pia, "V-203")
    for body in bad_reasons() {
      for route in ["report", "clear"] {
        expect crew.authority.post("/valves/V-203/{route}", body).status() == 400
      }
    }

    if each(false, true) {
      expect crew.admin.put("/piping", platform_json.replace("V-203", "V-205")).status() == 204
      expect refusal(pia, "/valves/V-203/report", leaking) == "404 not_found"
    }

    expect crew.admin.put("/piping", platform_json).status() == 204
    expect pia.post("/plans/check", plan).body
      == `{"is_acceptable":false,"problems":[],"conflicts":[],"failed":["V-203"]}`
    expect refusal(pia, "/permits", application(separator_b())) == "409 valve_failed"
    expect crew.authority.post("/valves/V-203/clear", repaired).status() == 204
    expect crew.submit(separator_b()).status() == 201
  })
}

test "a failed valve that's renamed is a new valve, and its old tag can still be cleared"
    with scenarios {
  with_server(() => {
    crew = muster()
    report(crew.verifier, "V-204")
    expect crew.admin.put("/piping", platform_json.replace("V-204", "V-205")).status() == 204
    renamed = json.encode(separator_b()).replace("V-204", "V-205")
    expect crew.planner.post("/plans/check", renamed).json_at("is_acceptable") == "true"
    expect tags_in(crew.planner.get("/failures").json_at("failures")) == ["V-204"]
    expect crew.authority.post("/valves/V-204/clear", repaired).status() == 204
    expect crew.planner.get("/failures").json_at("failures") == "[]"
  })
}

test "a failed vent and its barriers can be restored, and it's still failed" with scenarios {
  with_server(() => {
    crew = muster()
    _ = crew.day_lead.post("/permits/{crew.start_work(separator_b())}/finish", "")
    report(crew.verifier, "D-202")
    for tag in ["D-202", "V-201"] { expect restore_valve(crew.setter, tag) }
    failures = crew.setter.get("/failures")
    expect tags_in(failures.json_at("failures")) == ["D-202"]
    expect failures.json_at("failures.0.permits") == "[]"
  })
}

test "failures and their stops outlast a restart and a shift, and release nothing" with scenarios {
  with_server(() => {
    crew = muster()
    dag = crew.day_lead
    a = crew.start_work_by(crew.night_lead, separator_a_unbled())
    b = crew.start_work(separator_b())
    report(dag, "D-202")
    expect crew.status(a) == "working" and crew.status(b) == "stopped"
    expect crew.unsigned(a) == [] and crew.unsigned(b) == ["D-202"]
    report(dag, "V-301")
    kill()
    start([])
    wait(9h)
    expect crew.status(a) == "stopped" and crew.status(b) == "stopped"

    failures = dag.get("/failures")
    expect tags_in(failures.json_at("failures")) == ["D-202", "V-301"]
    expect failures.json_at("failures.0.permits") == json.encode([b])
    expect failures.json_at("failures.1.permits") == json.encode([a, b])
    held = dag.get("/valves").json_at("valves")
    expect tags_where(held, valve => valve.at("is_failed").bool()) == ["D-202", "V-301"]
    expect tags_where(held, valve => valve.at("is_released").bool()) == []

    for (query, tags) in [
      ("", "D-202 V-301"),
      ("permit={b}", "D-202 V-301"),
      ("permit={a}", "V-301"),
    ] {
      reported = tags_where(
        dag.get("/log?{query}").json_at("entries"),
        line => line.at("event").text() == "report",
      )
      expect reported.join(" ") == tags
    }
  })
}

test "failures come in pages by tag, each with its latest report" with scenarios {
  with_server(() => {
    crew = muster()
    for tag in ["V-301", "D-101", "V-102"] { report(crew.setter, tag) }
    wait(1h)
    expect crew.planner.post("/valves/V-301/report", because("Stuck")).status() == 204
    first = crew.admin.get("/failures?limit=2")
    expect tags_in(first.json_at("failures")) == ["D-101", "V-102"]
    last = crew.admin.get("/failures?from={first.text_at("next")}")
    expect tags_in(last.json_at("failures")) == ["V-301"] and not last.contains("next")
    expect last.text_at("failures.0.by") == "pia" and last.text_at("failures.0.reason") == "Stuck"
    expect last.text_at("failures.0.at").starts_with("2027-03-01T10:")
  })
}

test "an operator on the way to a vent is called back, even once the permit has ended"
    with scenarios {
  with_server(() => {
    crew = muster()
    (ola, vera, id) = (crew.setter, crew.verifier, crew.submit(separator_b()).text_at("id"))
    crew.isolate(id, Plan { ..separator_b(), open: [] })
    expect ola.post("/permits/{id}/valves/D-202/take", "").status() == 200
    report(vera, "V-202")
    expect crew.status(id) == "isolating"
    expect vera.get("/failures").json_at("failures.0.call_back") == `["ola"]`
    expect refusal(ola, "/permits/{id}/valves/D-202/set", open) == "409 barriers_first"

    safe = crew.planner.post("/permits/{id}/cancel", "").json_at("restoration.safe_to_restore")
    expect tags_in(safe) == separator_b().open + separator_b().close
    expect tags_where(safe, waits_for_d_202) == separator_b().close
    failures = vera.get("/failures")
    expect failures.json_at("failures.0.permits") == "[]"
    expect failures.json_at("failures.0.call_back") == `["ola"]`
    expect refusal(vera, "/valves/V-201/take") == "409 still_needed"

    expect ola.post("/valves/D-202/give-back", "").status() == 204
    expect vera.get("/failures").json_at("failures.0.call_back") == "[]"
    expect crew.restore_what_is_allowed() == []
    expect tags_in(vera.get("/failures").json_at("failures")) == ["V-202"]
  })
}

test "an operator is called back for the valves of a permit that has taken over their vent"
    with scenarios {
  with_server(() => {
    crew = muster()
    (pia, ola, vera) = (crew.planner, crew.setter, crew.verifier)
    plans = [
      around_crossover(),
      Plan { ..around_crossover(), close: around_crossover().close[..6] + ["V-301"] },
    ]

    ids = plans.map(plan => crew.submit(plan).text_at("id"))
    for index, id in ids { crew.isolate(id, Plan { ..plans[index], open: [] }) }
    (c, e) = (ids[0], ids[1])
    expect ola.post("/permits/{e}/valves/D-202/take", "").status() == 200
    expect pia.post("/permits/{e}/cancel", "").status() == 200
    expect restore_valve(vera, "V-301")
    for tag in ["V-302", "V-105", "V-301"] { report(vera, tag) }
    expect crew.call_backs() == ["V-105", "V-301 ola", "V-302 ola"]

    held = pia.post("/permits/{c}/cancel", "").json_at("restoration.safe_to_restore")
    expect tags_where(held, waits_for_d_202).has("V-302")
    expect crew.call_backs() == ["V-105", "V-301 ola", "V-302 ola"]
    kill()
    start([])
    expect crew.call_backs() == ["V-105", "V-301 ola", "V-302 ola"]
    expect ola.post("/valves/D-202/give-back", "").status() == 204
    expect crew.call_backs() == ["V-105", "V-301", "V-302"]
  })
}

test "a permit that's accepted as its valve is reported ends up stopped" with scenarios {
  with_server(() => {
    crew = muster()
    id = crew.prepare(separator_b())
    _ = crew.issue(id, "dag")
    statuses = statuses_of(
      race(
        () => crew.verifier.post("/valves/V-201/report", leaking),
        () => crew.day_lead.post("/permits/{id}/accept", ""),
      )
    )

    expect crew.status(id) == "stopped"
    is_canceled = crew.planner.post("/permits/{id}/cancel", "").status() == 200
    expect statuses == [204, if is_canceled { 409 } else { 200 }]
  })
}

test "whatever fails, a report stops all of its permits or none, and a retry doesn't repeat it"
    with scenarios {
  set_time_limit(5m)
  with_server(() => {
    crew = muster()
    ids = [separator_a_unbled(), separator_b()].map(plan => crew.start_work(plan))
    write = Write { client: crew.verifier, path: "/valves/V-301/report", body: leaking }
    reply = simulate(() => write.send())
    has_failed = crew.setter.get("/failures").int_at("failures.size") == 1
    if reply.end is :status(204) { expect has_failed }
    for id in ids {
      expect crew.status(id) == if has_failed { "stopped" } else { "working" }
    }

    expect write.send().status() == 204
    expect logged(crew.setter.get("/log")).count(line => line == "vera report") == 1
  })
}

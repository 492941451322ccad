// Writes that are sent again with the same idempotency key. Those of takes are in takes.tests.
import runtime
import server/scenarios { anonymous, wait }
import ../main { with_server }
import ../samples { platform, separator_b }
import ./calls { Write, error_of, logged, refusal, seen_as }
import ./crew { Crew, muster, muster_lines }

// Every step of a permit for separator B, up to its end.
fn Crew.steps(self, id: Str, is_canceled: Bool) -> List<Write> {
  (permit, plan) = ("/permits/{id}", separator_b())
  var steps = List<Write>()
  for tag in plan.close + plan.open {
    body = seen_as(plan.position_of(tag))
    steps.push(Write { client: @setter, path: "{permit}/valves/{tag}/set", body })
    steps.push(Write { client: @verifier, path: "{permit}/valves/{tag}/verify", body })
  }

  steps.push(Write { client: @authority, path: "{permit}/issue", body: `{"crew_lead":"dag"}` })
  if is_canceled {
    steps.push(Write { client: @planner, path: "{permit}/cancel" })
  } else {
    steps.push(Write { client: @day_lead, path: "{permit}/accept" })
    steps.push(Write { client: @day_lead, path: "{permit}/finish" })
  }

  steps
}

test "a retried finish doesn't list valves that the next crew relies on" with scenarios {
  with_server(() => {
    crew = muster()
    id = crew.start_work(separator_b())
    finish = Write { client: crew.day_lead, path: "/permits/{id}/finish" }
    crew.restore_listed(finish.send())
    _ = crew.start_work(separator_b())

    retried = finish.send()
    expect retried.int_at("restoration.safe_to_restore.size") == 0
    expect retried.int_at("restoration.still_held.size") == 7
  })
}

test "a repeat of any write, at any later time, shows the permit as it is then" with scenarios {
  with_server(() => {
    (crew, ending) = (muster(), each("finished", "canceled", "suspended"))
    submit = crew.submission(separator_b())
    id = submit.send().text_at("id")
    var writes = [submit] + crew.steps(id, is_canceled: ending == "canceled")
    if ending == "suspended" { _ = writes.pop() }
    for done in 1..writes.size {
      if writes[done].path.strip_suffix("/set") is some(valve) {
        expect crew.setter.post("{valve}/take", "").status() == 200
      }

      expect writes[done].send().status() == 200
      crew.expect_fresh_repeats(id, writes[..done + 1])
    }

    if ending == "suspended" {
      wait(9h)
    } else {
      crew.restore_listed(writes[writes.size - 1].send())
    }

    expect crew.admin.get("/permits/{id}").text_at("status") == ending
    _ = crew.start_work(separator_b())
    crew.expect_fresh_repeats(id, writes)

    // Someone who has lost their role can't go on watching the permit by repeating a write.
    for write in writes {
      _ = crew.admin.put("/people/{write.client.name}/role", `{"role":null}`)
      expect write.send().text_at("error") == "already_done"
    }
  })
}

// This shortage is past what even an urgent write may use, so the scripts in test/ try those.
test "with memory full, a new write gets 507, and a retry or a refusal its usual answer"
    with scenarios {
  with_server(() => {
    crew = muster()
    submit = crew.submission(separator_b())
    id = submit.send().text_at("id")
    runtime.simulate_memory_shortage(true)
    expect error_of(crew.submit(separator_b())) == "507 memory"
    expect error_of(crew.load(platform())) == "507 memory"
    expect error_of(anonymous().post("/join", "name=ann&password=ann+password", :form))
      == "507 memory"

    expect submit.send().text_at("id") == id
    expect refusal(crew.setter, "/permits/{id}/valves/D-202/take") == "409 barriers_first"
    expect logged(crew.admin.get("/log"))[muster_lines..] == ["pia submit"]
  })
}

// Plans, and a permit's steps from its submission to its end.
import json
import tasks
import server/scenarios { kill, start, wait }
import ../main { with_server }
import ../plans { Plan }
import ../samples { level_gauge, platform_json, separator_a, separator_b, shuts_gauge }
import ./calls { application, closed, error_of, open, race, statuses_of }
import ./crew { muster, muster_lines, signed_in }

test "a plan can be checked against the piping" with scenarios {
  with_server(() => {
    (admin, plan) = (signed_in("/login", "root"), json.encode(separator_a()))
    expect admin.post("/plans/check", plan).text_at("error") == "no_piping"
    _ = admin.put("/piping", platform_json)
    expect admin.post("/plans/check", plan).json_at("is_acceptable") == "true"

    verdict = admin.post("/plans/check", plan.replace(`"V-106",`, ""))
    expect verdict.json_at("is_acceptable") == "false"
    expect verdict.text_at("problems.0.example.source") == "wash_water"
    expect admin.post("/plans/check", `{"work":[],"close":[],"open":[]}`).status() == 400
  })
}

test "a planner's sound plan becomes a permit, whose valves stay held after a crash"
    with scenarios {
  with_server(() => {
    crew = muster()
    expect crew.setter.post("/permits", application(level_gauge())).status() == 403

    unsafe = crew.submit(Plan { ..level_gauge(), open: ["D-102"] })
    expect unsafe.status() == 422 and unsafe.text_at("details.0.kind") == "work_not_drained"

    id = crew.submit(level_gauge()).text_at("id")
    kill()
    start([])
    expect crew.setter.get("/permits/{id}").text_at("planned.by") == "pia"

    refused = crew.submit(shuts_gauge())
    expect refused.status() == 409 and refused.text_at("details.0.permits.0") == id

    verdict = crew.planner.post("/plans/check", json.encode(shuts_gauge()))
    expect verdict.json_at("is_acceptable") == "false"
    expect verdict.json_at("conflicts") == refused.json_at("details")
    renamed = platform_json.replace("V-105", "V-107")
    expect crew.admin.put("/piping", renamed).text_at("error") == "piping_in_use"
  })
}

test "a title has 1 to 500 bytes" with scenarios {
  with_server(() => {
    crew = muster()
    expect [0, 1, 500, 501].map(size => crew.submit(separator_b(), "t".repeat(size)).status())
      == [400, 201, 201, 400]
  })
}

test "with 1,000 permits live, a sound plan is refused until one ends" with scenarios {
  set_time_limit(120s)
  with_server(() => {
    crew = muster()
    ids = List.filled_by(1_000, _ => crew.submit(separator_b()).text_at("id"))
    expect error_of(crew.submit(separator_b())) == "409 too_many_permits"
    verdict = crew.planner.post("/plans/check", json.encode(separator_b()))
    expect verdict.json_at("is_acceptable") == "true"
    expect crew.planner.post("/permits/{ids[0]}/cancel", "").status() == 200
    expect crew.submit(separator_b()).status() == 201
  })
}

test "of two opposed plans that arrive together, just one gets a permit" with scenarios {
  with_server(() => {
    crew = muster()
    replies = race(() => crew.submit(level_gauge()), () => crew.submit(shuts_gauge()))
    expect statuses_of(replies).sorted() == [201, 409]
  })
}

test "one operator sets each valve, and another verifies it" with scenarios {
  with_server(() => {
    crew = muster()
    id = crew.submit(level_gauge()).text_at("id")
    valve = "/permits/{id}/valves/V-101"
    expect crew.planner.post("{valve}/set", closed).status() == 403
    expect crew.setter.post("/permits/none/valves/V-101/set", closed).status() == 404
    expect crew.setter.post("{valve}/set", open).text_at("error") == "wrong_position"
    expect crew.setter.post("{valve}/take", "").status() == 200
    expect crew.setter.post("{valve}/set", closed).text_at("status") == "isolating"
    expect crew.verifier.post("{valve}/verify", open).text_at("error") == "wrong_position"
    expect crew.setter.post("{valve}/verify", closed).text_at("error") == "same_operator"
    expect crew.authority.post("{valve}/verify", closed).status() == 403

    crew.isolate(id, level_gauge())
    permit = crew.planner.get("/permits/{id}")
    expect permit.text_at("status") == "isolated"
    expect permit.text_at("valves.0.set.by") == "ola"
    expect permit.text_at("valves.0.verified.by") == "vera"
  })
}

test "a permit is suspended at the shift change, until it's issued and accepted again"
    with scenarios {
  with_server(() => {
    crew = muster()  // It's just after 10:00 in Norway.
    id = crew.start_work(level_gauge())
    permit = "/permits/{id}"
    expect crew.day_lead.get(permit).text_at("issue.shift_ends") == "2027-03-01T18:00:00.000Z"
    wait(8h + 50m)
    expect crew.day_lead.get(permit).text_at("status") == "working"
    wait(10m)
    expect crew.day_lead.get(permit).text_at("status") == "suspended"
    expect crew.submit(shuts_gauge()).text_at("error") == "valve_conflict"

    expect crew.night_lead.post("{permit}/accept", "").text_at("error") == "not_issued"
    expect crew.night_lead.post("{permit}/issue", `{"crew_lead":"nora"}`).status() == 403
    for name in ["ola", "nobody"] { expect crew.issue(id, name).status() == 422 }
    expect crew.issue(id, "nora").text_at("status") == "issued"
    expect crew.day_lead.post("{permit}/accept", "").text_at("error") == "other_crew"
    expect crew.night_lead.post("{permit}/accept", "").text_at("status") == "working"
  })
}

test "a crew lead finishes work, and a planner or the area authority cancels what never began"
    with scenarios {
  with_server(() => {
    crew = muster()
    first = crew.submit(level_gauge()).text_at("id")
    second = crew.submit(level_gauge()).text_at("id")
    id = crew.start_work(level_gauge())
    expect crew.authority.post("/permits/{id}/cancel", "").text_at("error") == "work_has_begun"
    expect crew.authority.post("/permits/{id}/finish", "").status() == 403
    expect crew.day_lead.post("/permits/{id}/finish", "").text_at("status") == "finished"

    for (client, unused) in [(crew.planner, first), (crew.authority, second)] {
      expect crew.setter.post("/permits/{unused}/cancel", "").status() == 403
      expect client.post("/permits/{unused}/cancel", "").text_at("ended.by") == client.name
    }
  })
}

test "a permit that's canceled as its crew accepts is either ended or worked on" with scenarios {
  with_server(() => {
    crew = muster()
    id = crew.prepare(separator_b())
    _ = crew.issue(id, "dag")
    statuses = statuses_of(
      race(
        () => crew.planner.post("/permits/{id}/cancel", ""),
        () => crew.day_lead.post("/permits/{id}/accept", ""),
      )
    )

    released = crew.setter.get("/valves?released=true").int_at("valves.size")
    expect (statuses == [200, 409] and released == 7) or (statuses == [409, 200] and released == 0)
  })
}

test "the incoming shift can list the permits that are still live" with scenarios {
  with_server(() => {
    crew = muster()
    (a, b) = (crew.start_work(separator_a()), crew.start_work(separator_b()))
    _ = crew.day_lead.post("/permits/{b}/finish", "")
    wait(9h)

    live = crew.night_lead.get("/permits?only_live=true")
    expect live.int_at("permits.size") == 1 and live.text_at("permits.0.id") == a
    expect live.text_at("permits.0.status") == "suspended"

    newest = crew.night_lead.get("/permits?limit=1")
    expect newest.text_at("permits.0.status") == "finished"
    expect crew.night_lead.get("/permits?from={newest.text_at("next")}").text_at("permits.0.id")
      == a
  })
}

test "a page of permits, or of any other list, has a limit of 1 to 500" with scenarios {
  with_server(() => {
    planner = muster().planner
    for path in ["/permits", "/valves", "/failures", "/log"] {
      expect [0, 1, 500, 501].map(limit => planner.get("{path}?limit={limit}").status())
        == [400, 200, 200, 400]
    }
  })
}

// This runs many times, each with a different crash, power loss or disk fault.
test "whatever fails, an acknowledged permit keeps its valves, and a retry doesn't repeat it"
    with scenarios {
  set_time_limit(5m)
  with_server(() => {
    (crew, wanted) = (muster(), [level_gauge(), shuts_gauge(), separator_b()])
    writes = List.filled_by(3, i => crew.submission(wanted[i], "key-{i}"))
    replies = simulate(() => tasks.map_index(3, i => writes[i].send()))
    holders = crew.setter.get("/valves")
    for reply in replies {
      if reply.end is :status(201) { expect holders.contains(reply.text_at("id")) }
    }

    retries = tasks.map_index(3, i => writes[i].send().status())
    expect retries == [201, 409, 201] or retries == [409, 201, 201]
    expect crew.setter.get("/permits").int_at("permits.size") == 2
    expect crew.setter.get("/log").int_at("entries.size") == muster_lines + 2
  })
}

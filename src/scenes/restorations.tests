// The valves that a permit's end releases, and putting them back.
import server/scenarios { kill, start }
import ../main { with_server }
import ../samples {
  around_crossover, level_gauge, platform_json, separator_a, separator_a_unbled, separator_b,
  shuts_gauge,
}
import ./calls { Write, closed, open, race, tags_in, tags_where, waits_for_d_202 }
import ./crew { muster, report, restore_valve }

test "finishing work yields the valves that are safe to restore" with scenarios {
  with_server(() => {
    crew = muster()
    (a, b) = (crew.start_work(separator_a()), crew.start_work(separator_b()))
    finished = crew.day_lead.post("/permits/{b}/finish", "")
    expect finished.int_at("restoration.safe_to_restore.size") == 5
    expect finished.text_at("restoration.safe_to_restore.0.tag") == "D-202"
    expect finished.text_at("restoration.safe_to_restore.1.waits_for.0") == "D-202"
    expect finished.text_at("restoration.still_held.0.permits.0") == a
    expect crew.setter.get("/permits/{b}/restoration").body == finished.json_at("restoration")
    expect crew.setter.get("/permits/none/restoration").status() == 404
  })
}

test "once its valves are restored, a finished permit is in nobody's way" with scenarios {
  with_server(() => {
    crew = muster()
    id = crew.start_work(level_gauge())
    expect crew.setter.post("/valves/V-101/restore", open).text_at("details.permits.0") == id
    expect crew.setter.get("/valves?released=true").int_at("valves.size") == 0

    finished = crew.day_lead.post("/permits/{id}/finish", "")
    expect crew.submit(shuts_gauge()).status() == 409
    expect crew.setter.get("/valves?released=false").int_at("valves.size") == 0
    next = crew.setter.get("/valves?released=true&limit=5").text_at("next")
    expect crew.setter.get("/valves?released=true&from={next}").int_at("valves.size") == 4
    expect crew.day_lead.post("/valves/D-102/restore", closed).status() == 403
    expect crew.setter.post("/valves/D-102/restore", open).text_at("error") == "wrong_position"

    crew.restore_listed(finished)
    expect crew.setter.get("/valves").int_at("valves.size") == 0
    expect crew.admin.put("/piping", platform_json).status() == 204
    expect crew.submit(shuts_gauge()).status() == 201
  })
}

test "a valve that another permit closed stays on the list once its vent is restored"
    with scenarios {
  with_server(() => {
    crew = muster()
    (c, b) = (crew.start_work(around_crossover()), crew.submit(separator_b()).text_at("id"))
    expect crew.day_lead.post("/permits/{c}/finish", "").status() == 200
    crew.isolate(b, separator_b())
    crew.put_to_work(b, crew.day_lead)
    finish = Write { client: crew.day_lead, path: "/permits/{b}/finish" }
    listed = tags_in(finish.send().json_at("restoration.safe_to_restore"))
    expect listed == ["D-202"] + separator_b().close + ["V-102", "V-103"]

    path = "/permits/{b}/restoration"
    for done, tag in listed {
      expect restore_valve(crew.verifier, tag)
      if done == 0 and each(false, true) {
        kill()
        start([])
      }

      expect tags_in(crew.setter.get(path).json_at("safe_to_restore")) == listed[done + 1..]
      expect finish.send().json_at("restoration") == crew.setter.get(path).body
    }

    expect crew.setter.get(path).body == `{"safe_to_restore":[],"still_held":[]}`
    expect crew.submit(separator_a_unbled()).status() == 201
  })
}

test "a permit that has lost a barrier doesn't excuse another's closed valves" with scenarios {
  with_server(() => {
    (crew, is_reported) = (muster(), each(false, true))
    _ = crew.start_work(separator_b())
    c = crew.start_work_by(crew.night_lead, around_crossover())
    if is_reported { report(crew.verifier, "V-301") }
    finished = crew.night_lead.post("/permits/{c}/finish", "")
    expect finished.status() == 200
    safe = tags_in(finished.json_at("restoration.safe_to_restore"))
    if is_reported {
      held = finished.json_at("restoration.still_held")
      expect safe == []
      expect tags_where(held, waits_for_d_202) == around_crossover().close
    } else {
      expect safe == ["V-102", "V-103"]
    }
  })
}

test "a valve that's shared as its permit finishes is either kept or refused" with scenarios {
  with_server(() => {
    crew = muster()
    a = crew.start_work(separator_a())
    replies =
      race(() => crew.day_lead.post("/permits/{a}/finish", ""), () => crew.submit(separator_b()))
    is_listed = replies[0].json_at("restoration.safe_to_restore").contains("V-301")
    expect replies[1].status() == if is_listed { 409 } else { 201 }
  })
}

test "whatever fails, a permit's valves are released just if it has finished" with scenarios {
  set_time_limit(5m)
  with_server(() => {
    crew = muster()
    id = crew.start_work(separator_b())
    reply = simulate(() => crew.day_lead.post("/permits/{id}/finish", ""))
    is_finished = crew.setter.get("/permits/{id}").text_at("status") == "finished"
    if reply.end is :status(200) { expect is_finished }
    expect crew.setter.get("/valves?released=true").int_at("valves.size")
      == if is_finished { 7 } else { 0 }
    expect crew.setter.post("/valves/V-201/restore", open).text_at("error") == "still_needed"
  })
}

// Taking a valve before moving it, and giving it back.
import tasks
import server/scenarios { kill, start, wait }
import ../main { with_server }
import ../plans { Plan }
import ../samples { separator_b }
import ./calls { Write, closed, error_of, logged, open, race_all, refusal }
import ./crew { muster, report, restore_valve }

test "a valve is set only by the operator who has taken it" with scenarios {
  with_server(() => {
    crew = muster()
    (ola, vera, id) = (crew.setter, crew.verifier, crew.submit(separator_b()).text_at("id"))
    valve = "/permits/{id}/valves/V-201"
    expect refusal(ola, "{valve}/set", closed) == "409 not_taken"
    expect refusal(ola, "/permits/{id}/valves/D-202/take") == "409 barriers_first"
    expect refusal(ola, "/permits/{id}/valves/V-101/take") == "409 not_in_plan"
    expect refusal(ola, "/permits/none/valves/V-201/take") == "404 not_found"
    expect refusal(crew.authority, "{valve}/take") == "403 wrong_role"
    expect ola.post("{valve}/take", "").body == `{"tag":"V-201","position":"closed"}`
    for client in [vera, ola] { expect refusal(client, "{valve}/take") == "409 valve_taken" }
    expect vera.post("{valve}/take", "").text_at("details.taken_by") == "ola"

    expect refusal(vera, "{valve}/set", closed) == "409 not_taken"
    expect refusal(ola, "{valve}/set", open) == "409 wrong_position"
    expect ola.post("{valve}/set", closed).status() == 200
    held = ola.get("/valves")
    expect held.text_at("valves.1.tag") == "V-201" and held.json_at("valves.1.taken_by") == "null"
    expect vera.post("{valve}/verify", closed).status() == 200
    expect refusal(ola, "{valve}/take") == "409 already_verified"

    log = ola.get("/log?permit={id}")
    expect logged(log) == ["pia submit", "ola take", "ola set", "vera verify"]
    expect log.text_at("entries.1.tag") == "V-201" and log.text_at("entries.1.position") == "closed"
  })
}

test "of two operators who take a valve together, one gets it, and only for their permit"
    with scenarios {
  with_server(() => {
    crew = muster()
    operators = [crew.setter, crew.verifier]
    valves =
      List.filled_by(2, _ => "/permits/{crew.submit(separator_b()).text_at("id")}/valves/V-201")
    replies = race_all(2, i => operators[i].post("{valves[i]}/take", ""))
    (winner, loser) = if replies[0].status() == 200 { (0, 1) } else { (1, 0) }
    expect replies[winner].status() == 200 and replies[loser].text_at("error") == "valve_taken"
    expect refusal(operators[winner], "{valves[loser]}/set", closed) == "409 not_taken"
  })
}

test "verifying a valve ignores a take, and leaves it to be given back" with scenarios {
  with_server(() => {
    crew = muster()
    valve = "/permits/{crew.submit(separator_b()).text_at("id")}/valves/V-201"
    _ = crew.setter.post("{valve}/take", "")
    _ = crew.setter.post("{valve}/set", closed)
    expect crew.setter.post("{valve}/take", "").status() == 200
    expect crew.verifier.post("{valve}/verify", closed).status() == 200
    expect refusal(crew.setter, "{valve}/set", closed) == "409 already_verified"
    expect crew.setter.post("/valves/V-201/give-back", "").status() == 204
  })
}

test "a vent's barriers stay closed while an operator is on the way to open it" with scenarios {
  with_server(() => {
    crew = muster()
    id = crew.submit(separator_b()).text_at("id")
    crew.isolate(id, Plan { ..separator_b(), open: [] })
    _ = crew.setter.post("/permits/{id}/valves/D-202/take", "")
    _ = crew.planner.post("/permits/{id}/cancel", "")
    expect crew.restore_what_is_allowed() == separator_b().open + separator_b().close
  })
}

test "no permit comes to rely on a valve that an operator is on the way to restore" with scenarios {
  with_server(() => {
    crew = muster()
    _ = crew.planner.post("/permits/{crew.submit(separator_b()).text_at("id")}/cancel", "")
    _ = crew.setter.post("/valves/V-201/take", "")
    expect crew.restore_what_is_allowed() == ["V-201"]
    expect crew.submit(separator_b()).status() == 409
  })
}

test "an operator with an old list can't take the next crew's barrier" with scenarios {
  with_server(() => {
    crew = muster()
    _ = crew.day_lead.post("/permits/{crew.start_work(separator_b())}/finish", "")
    expect crew.restore_what_is_allowed() == []
    expect refusal(crew.setter, "/valves/V-201/take") == "404 not_held"

    id = crew.start_work(separator_b())
    expect refusal(crew.setter, "/valves/V-201/take") == "409 still_needed"
    expect crew.setter.get("/permits/{id}").text_at("status") == "working"
  })
}

test "a vent that's taken when its permit is canceled has to be given back" with scenarios {
  with_server(() => {
    crew = muster()
    (ola, vera, id) = (crew.setter, crew.verifier, crew.submit(separator_b()).text_at("id"))
    crew.isolate(id, Plan { ..separator_b(), open: [] })
    vent = "/permits/{id}/valves/D-202"
    expect ola.post("{vent}/take", "").text_at("position") == "open"

    canceled = crew.planner.post("/permits/{id}/cancel", "")
    expect canceled.text_at("restoration.safe_to_restore.0.tag") == "D-202"
    expect canceled.text_at("restoration.safe_to_restore.0.taken_by") == "ola"
    expect refusal(vera, "/valves/D-202/take") == "409 valve_taken"
    expect refusal(vera, "/valves/V-201/take") == "409 still_needed"
    expect refusal(ola, "{vent}/set", open) == "409 ended"
    expect refusal(ola, "{vent}/take") == "409 ended"
    expect refusal(ola, "/valves/D-202/restore", closed) == "409 not_taken"
    expect ola.post("/valves/D-202/give-back", "").status() == 204
    expect crew.restore_what_is_allowed() == []

    log = ola.get("/log?permit={id}")
    expect logged(log)[19..] == ["ola take", "pia cancel", "ola give_back"]
    expect log.text_at("entries.21.tag") == "D-202" and log.text_at("entries.21.position") == "open"
  })
}

test "a take outlasts a restart and its shift, until the area authority gives it back"
    with scenarios {
  with_server(() => {
    crew = muster()
    _ = crew.day_lead.post("/permits/{crew.start_work(separator_b())}/finish", "")
    for tag in separator_b().open + separator_b().close[1..] {
      expect restore_valve(crew.verifier, tag)
    }

    keyed_take = Write { client: crew.setter, path: "/valves/V-201/take" }
    expect keyed_take.send().text_at("position") == "open"
    kill()
    start([])
    wait(9h)
    expect crew.planner.get("/valves").text_at("valves.0.taken_by") == "ola"
    expect keyed_take.send().text_at("position") == "open"
    refused = crew.submit(separator_b())
    expect refused.text_at("error") == "valve_conflict"
    expect refused.int_at("details.size") == 1 and refused.text_at("details.0.tag") == "V-201"

    expect refusal(crew.verifier, "/valves/V-201/give-back") == "409 not_taken"
    expect refusal(crew.day_lead, "/valves/V-201/give-back") == "403 wrong_role"
    expect crew.authority.post("/valves/V-201/give-back", "").status() == 204
    expect logged(crew.planner.get("/log")).last() == "astrid give_back"
    expect error_of(keyed_take.send()) == "409 not_taken"
    expect refusal(crew.setter, "/valves/V-201/restore", open) == "409 not_taken"
    for tag in ["V-201", "V-999"] {
      expect refusal(crew.authority, "/valves/{tag}/give-back") == "409 not_taken"
    }
  })
}

test "a take outlasts its operator's role, and a retry still learns when it has ended"
    with scenarios {
  with_server(() => {
    crew = muster()
    path = "/permits/{crew.submit(separator_b()).text_at("id")}/valves/V-201/take"
    keyed_take = Write { client: crew.setter, path }
    expect keyed_take.send().status() == 200
    _ = crew.admin.put("/people/ola/role", `{"role":null}`)
    expect crew.planner.get("/valves").text_at("valves.1.taken_by") == "ola"
    expect refusal(crew.setter, "/valves/V-201/give-back") == "403 wrong_role"

    if each(false, true) {
      _ = crew.admin.put("/people/ola/role", `{"role":"operator"}`)
    }

    expect error_of(keyed_take.send()) == "409 already_done"
    expect crew.authority.post("/valves/V-201/give-back", "").status() == 204
    expect error_of(keyed_take.send()) == "409 not_taken"
  })
}

test "a retried take is refused once the caller no longer has the valve for that move"
    with scenarios {
  with_server(() => {
    crew = muster()
    valves =
      List.filled_by(2, _ => "/permits/{crew.submit(separator_b()).text_at("id")}/valves/V-201")
    keyed_take = Write { client: crew.setter, path: "{valves[0]}/take" }
    expect keyed_take.send().status() == 200
    _ = crew.setter.post("{valves[0]}/set", closed)
    expect error_of(keyed_take.send()) == "409 not_taken"
    for (client, valve) in [(crew.verifier, valves[0]), (crew.setter, valves[1])] {
      expect client.post("{valve}/take", "").status() == 200
      expect error_of(keyed_take.send()) == "409 not_taken"
      expect client.post("/valves/V-201/give-back", "").status() == 204
    }
  })
}

test "after a report, a retried take still says to go, and a new one is refused" with scenarios {
  with_server(() => {
    crew = muster()
    id = crew.submit(separator_b()).text_at("id")
    crew.isolate(id, Plan { ..separator_b(), open: [] })
    keyed_take = Write { client: crew.setter, path: "/permits/{id}/valves/D-202/take" }
    expect keyed_take.send().status() == 200
    report(crew.verifier, "V-302")
    retried = keyed_take.send()
    expect retried.status() == 200 and retried.text_at("position") == "open"
    expect refusal(crew.setter, keyed_take.path) == "409 barriers_first"
  })
}

test "whatever fails, an operator who's told to go has the valve" with scenarios {
  set_time_limit(5m)
  with_server(() => {
    crew = muster()
    id = crew.submit(separator_b()).text_at("id")
    writes = [crew.setter, crew.verifier].map(client => Write {
      client,
      path: "/permits/{id}/valves/V-201/take",
    })

    replies = simulate(() => tasks.map_index(2, i => writes[i].send()))
    retries = tasks.map_index(2, i => writes[i].send().status())
    taker = crew.planner.get("/valves").text_at("valves.1.taken_by")
    for index, write in writes {
      expect retries[index] == if write.client.name == taker { 200 } else { 409 }
      if replies[index].end is :status(200) { expect write.client.name == taker }
    }

    expect logged(crew.planner.get("/log?permit={id}")) == ["pia submit", "{taker} take"]
  })
}

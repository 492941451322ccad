// These tests run the real server on a simulated network, disk and clock.
import json
import random
import tasks
import server/scenarios { Reply, TestClient, kill, wait, start, anonymous, as_user }
import ./piping { Piping, Position, Valve, Vent }
import ./plans { Plan }
import ./scenes/calls {
  Write, application, bad_reasons, because, board_reads, closed, destination, error_of, leaking,
  logged, open, race, race_all, refusal, repaired, seen_as, statuses_of, tags_in, tags_where,
  waits_for_d_202,
}
import ./scenes/crew { Crew, hire, muster, muster_lines, report, restore_valve, signed_in }
import ./samples {
  around_crossover, separator_a_unbled, shuts_gauge, level_gauge, platform, platform_json,
  separator_a, separator_b, with_bypass,
}

pub fn with_server(scene: fn()) {
  scenarios.run(main, settings: ["ADMIN_NAME=root", "ADMIN_PASSWORD=root password"], scene)
}

test "an admin loads the piping, and those who have a role can read it" with scenarios {
  with_server(() => {
    (admin, ann) = (signed_in("/login", "root"), signed_in("/join", "ann"))
    expect admin.get("/piping").status() == 404
    expect ann.put("/piping", platform_json).status() == 403
    expect admin.put("/piping", platform_json).status() == 204

    refused = admin.put("/piping", platform_json.replace("V-102", "V-101"))
    expect refused.status() == 422
    expect refused.json_at("details") == `[{"kind":"repeated_tag","name":"V-101"}]`

    expect ann.get("/piping").status() == 403
    _ = admin.put("/people/ann/role", `{"role":"operator"}`)
    expect ann.get("/piping").body == json.encode(platform())
    _ = admin.put("/people/ann/role", `{"role":null}`)
    expect ann.get("/piping").status() == 403
  })
}

test "a drawing that arrives with a plan is either refused or used to check it" with scenarios {
  with_server(() => {
    (crew, stricter) =
      (muster(), platform_json.replace(`"required_closed": 2`, `"required_closed": 3`))
    statuses =
      statuses_of(race(() => crew.admin.put("/piping", stricter), () => crew.submit(separator_b())))
    expect statuses == [204, 422] or statuses == [409, 201]
  })
}

test "a failed barrier stops its crew until it's cleared, isolated, issued and accepted"
    with scenarios {
  with_server(() => {
    crew = muster()
    (ola, vera, astrid) = (crew.setter, crew.verifier, crew.authority)
    a = crew.start_work_by(crew.night_lead, separator_a_unbled())
    b = crew.start_work(separator_b())
    permit = "/permits/{b}"
    report(vera, "V-201")
    expect crew.status(a) == "working" and crew.status(b) == "stopped"
    shown = ola.get(permit)
    expect ["by", "reason", "tag"].map(field => shown.text_at("stopped.{field}"))
      == ["vera", "Leaking", "V-201"]
    expect crew.unsigned(b) == ["V-201", "D-202"]

    for step in ["accept", "finish"] {
      expect refusal(crew.day_lead, "{permit}/{step}") == "409 not_issued"
    }

    expect refusal(astrid, "{permit}/issue", `{"crew_lead":"dag"}`) == "409 not_isolated"
    expect refusal(astrid, "{permit}/cancel") == "409 work_has_begun"
    expect refusal(ola, "{permit}/valves/D-202/take") == "409 barriers_first"
    expect ola.post("{permit}/valves/V-201/take", "").status() == 200
    expect ola.post("{permit}/valves/V-201/set", closed).status() == 200
    expect refusal(ola, "{permit}/valves/V-201/verify", closed) == "409 same_operator"
    expect refusal(vera, "{permit}/valves/V-201/verify", closed) == "409 valve_failed"
    expect vera.post("{permit}/valves/V-201/verify", closed).json_at("details") == `["V-201"]`

    expect refusal(vera, "/valves/V-201/clear", repaired) == "403 wrong_role"
    expect astrid.post("/valves/V-201/clear", repaired).status() == 204
    expect refusal(astrid, "/valves/V-201/clear", repaired) == "409 not_failed"
    log = ola.get("/log?permit={b}")
    expect logged(log)[24..] == ["vera report", "ola take", "ola set", "astrid clear"]
    for (line, reason) in [("entries.24", "Leaking"), ("entries.27", "Repaired")] {
      expect log.text_at("{line}.tag") == "V-201" and log.text_at("{line}.reason") == reason
    }

    expect vera.post("{permit}/valves/V-201/verify", closed).status() == 200
    crew.isolate(b, Plan { ..separator_b(), close: [] })
    expect crew.status(b) == "stopped"
    crew.put_to_work(b, crew.day_lead)
  })
}

test "a failure outlasts a new drawing, and keeps its valve out of new plans" with scenarios {
  with_server(() => {
    crew = muster()
    (pia, plan) = (crew.planner, json.encode(separator_b()))
    expect refusal(pia, "/valves/V-999/report", leaking) == "404 not_found"
    expect refusal(crew.authority, "/valves/V-999/clear", repaired) == "409 not_failed"
    expect refusal(crew.admin, "/valves/V-203/report", leaking) == "403 wrong_role"
    report(pia, "V-203")
    for body in bad_reasons() {
      for route in ["report", "clear"] {
        expect crew.authority.post("/valves/V-203/{route}", body).status() == 400
      }
    }

    if each(false, true) {
      expect crew.admin.put("/piping", platform_json.replace("V-203", "V-205")).status() == 204
      expect refusal(pia, "/valves/V-203/report", leaking) == "404 not_found"
    }

    expect crew.admin.put("/piping", platform_json).status() == 204
    expect pia.post("/plans/check", plan).body
      == `{"is_acceptable":false,"problems":[],"conflicts":[],"failed":["V-203"]}`
    expect refusal(pia, "/permits", application(separator_b())) == "409 valve_failed"
    expect crew.authority.post("/valves/V-203/clear", repaired).status() == 204
    expect crew.submit(separator_b()).status() == 201
  })
}

test "a permit that's accepted as its valve is reported ends up stopped" with scenarios {
  with_server(() => {
    crew = muster()
    id = crew.prepare(separator_b())
    _ = crew.issue(id, "dag")
    statuses = statuses_of(
      race(
        () => crew.verifier.post("/valves/V-201/report", leaking),
        () => crew.day_lead.post("/permits/{id}/accept", ""),
      )
    )

    expect crew.status(id) == "stopped"
    is_canceled = crew.planner.post("/permits/{id}/cancel", "").status() == 200
    expect statuses == [204, if is_canceled { 409 } else { 200 }]
  })
}

test "failures and their stops outlast a restart and a shift, and release nothing" with scenarios {
  with_server(() => {
    crew = muster()
    dag = crew.day_lead
    a = crew.start_work_by(crew.night_lead, separator_a_unbled())
    b = crew.start_work(separator_b())
    report(dag, "D-202")
    expect crew.status(a) == "working" and crew.status(b) == "stopped"
    expect crew.unsigned(a) == [] and crew.unsigned(b) == ["D-202"]
    report(dag, "V-301")
    kill()
    start([])
    wait(9h)
    expect crew.status(a) == "stopped" and crew.status(b) == "stopped"

    failures = dag.get("/failures")
    expect tags_in(failures.json_at("failures")) == ["D-202", "V-301"]
    expect failures.json_at("failures.0.permits") == json.encode([b])
    expect failures.json_at("failures.1.permits") == json.encode([a, b])
    held = dag.get("/valves").json_at("valves")
    expect tags_where(held, valve => valve.at("is_failed").bool()) == ["D-202", "V-301"]
    expect tags_where(held, valve => valve.at("is_released").bool()) == []

    for (query, tags) in [
      ("", "D-202 V-301"),
      ("permit={b}", "D-202 V-301"),
      ("permit={a}", "V-301"),
    ] {
      reported = tags_where(
        dag.get("/log?{query}").json_at("entries"),
        line => line.at("event").text() == "report",
      )
      expect reported.join(" ") == tags
    }
  })
}

test "failures come in pages by tag, each with its latest report" with scenarios {
  with_server(() => {
    crew = muster()
    for tag in ["V-301", "D-101", "V-102"] { report(crew.setter, tag) }
    wait(1h)
    expect crew.planner.post("/valves/V-301/report", because("Stuck")).status() == 204
    first = crew.admin.get("/failures?limit=2")
    expect tags_in(first.json_at("failures")) == ["D-101", "V-102"]
    last = crew.admin.get("/failures?from={first.text_at("next")}")
    expect tags_in(last.json_at("failures")) == ["V-301"] and not last.contains("next")
    expect last.text_at("failures.0.by") == "pia" and last.text_at("failures.0.reason") == "Stuck"
    expect last.text_at("failures.0.at").starts_with("2027-03-01T10:")
  })
}

test "an operator on the way to a vent is called back, even once the permit has ended"
    with scenarios {
  with_server(() => {
    crew = muster()
    (ola, vera, id) = (crew.setter, crew.verifier, crew.submit(separator_b()).text_at("id"))
    crew.isolate(id, Plan { ..separator_b(), open: [] })
    expect ola.post("/permits/{id}/valves/D-202/take", "").status() == 200
    report(vera, "V-202")
    expect crew.status(id) == "isolating"
    expect vera.get("/failures").json_at("failures.0.call_back") == `["ola"]`
    expect refusal(ola, "/permits/{id}/valves/D-202/set", open) == "409 barriers_first"

    safe = crew.planner.post("/permits/{id}/cancel", "").json_at("restoration.safe_to_restore")
    expect tags_in(safe) == separator_b().open + separator_b().close
    expect tags_where(safe, waits_for_d_202) == separator_b().close
    failures = vera.get("/failures")
    expect failures.json_at("failures.0.permits") == "[]"
    expect failures.json_at("failures.0.call_back") == `["ola"]`
    expect refusal(vera, "/valves/V-201/take") == "409 still_needed"

    expect ola.post("/valves/D-202/give-back", "").status() == 204
    expect vera.get("/failures").json_at("failures.0.call_back") == "[]"
    expect crew.restore_what_is_allowed() == []
    expect tags_in(vera.get("/failures").json_at("failures")) == ["V-202"]
  })
}

// Each failed valve's tag, and then whom to call back.
fn Crew.call_backs(self) -> List<Text> {
  json.parse(@planner.get("/failures").body).at("failures").items().map(failure => {
    names: List<Text> = failure.at("call_back").items().map(name => name.text())
    ([failure.at("tag").text()] + names).join(" ")
  })
}

test "an operator is called back for the valves of a permit that has taken over their vent"
    with scenarios {
  with_server(() => {
    crew = muster()
    (pia, ola, vera) = (crew.planner, crew.setter, crew.verifier)
    plans = [
      around_crossover(),
      Plan { ..around_crossover(), close: around_crossover().close[..6] + ["V-301"] },
    ]

    ids = plans.map(plan => crew.submit(plan).text_at("id"))
    for index, id in ids { crew.isolate(id, Plan { ..plans[index], open: [] }) }
    (c, e) = (ids[0], ids[1])
    expect ola.post("/permits/{e}/valves/D-202/take", "").status() == 200
    expect pia.post("/permits/{e}/cancel", "").status() == 200
    expect restore_valve(vera, "V-301")
    for tag in ["V-302", "V-105", "V-301"] { report(vera, tag) }
    expect crew.call_backs() == ["V-105", "V-301 ola", "V-302 ola"]

    held = pia.post("/permits/{c}/cancel", "").json_at("restoration.safe_to_restore")
    expect tags_where(held, waits_for_d_202).has("V-302")
    expect crew.call_backs() == ["V-105", "V-301 ola", "V-302 ola"]
    kill()
    start([])
    expect crew.call_backs() == ["V-105", "V-301 ola", "V-302 ola"]
    expect ola.post("/valves/D-202/give-back", "").status() == 204
    expect crew.call_backs() == ["V-105", "V-301", "V-302"]
  })
}

test "whatever fails, a report stops all of its permits or none, and a retry doesn't repeat it"
    with scenarios {
  set_time_limit(5m)
  with_server(() => {
    crew = muster()
    ids = [separator_a_unbled(), separator_b()].map(plan => crew.start_work(plan))
    write = Write { client: crew.verifier, path: "/valves/V-301/report", body: leaking }
    reply = simulate(() => write.send())
    has_failed = crew.setter.get("/failures").int_at("failures.size") == 1
    if reply.end is :status(204) { expect has_failed }
    for id in ids {
      expect crew.status(id) == if has_failed { "stopped" } else { "working" }
    }

    expect write.send().status() == 204
    expect logged(crew.setter.get("/log")).count(line => line == "vera report") == 1
  })
}

test "work that a failure has stopped moves to a permit with other barriers" with scenarios {
  with_server(() => {
    crew = muster()
    b = crew.start_work(separator_b())
    a = crew.submit(separator_a_unbled()).text_at("id")
    c = crew.submit(around_crossover()).text_at("id")
    for to in [c, b] { expect error_of(crew.transfer(b, to)) == "409 not_stopped" }
    report(crew.verifier, "V-301")
    for to in [a, b] { expect error_of(crew.transfer(b, to)) == "409 not_covered" }
    expect error_of(crew.transfer(b, c)) == "409 not_isolated"
    expect crew.planner.post("/permits/{a}/cancel", "").status() == 200
    crew.isolate(c, around_crossover())
    crew.put_to_work(c, crew.night_lead)

    moved = crew.transfer(b, c)
    expect moved.status() == 200 and moved.text_at("status") == "transferred"
    expect tags_in(moved.json_at("restoration.safe_to_restore")) == ["V-301"]
    expect moved.json_at("restoration.safe_to_restore.0.waits_for") == "[]"
    expect crew.status(c) == "stopped"
    expect crew.planner.get("/permits/{c}").text_at("stopped.by") == "astrid"
    for id in [b, c] {
      log = crew.planner.get("/log?permit={id}")
      expect logged(log).last() == "astrid transfer"
      line = "entries.{logged(log).size - 1}"
      expect ["permit", "to", "reason"].map(field => log.text_at("{line}.{field}"))
        == [b, c, "Long repair"]
    }

    expect refusal(crew.night_lead, "/permits/{c}/finish") == "409 not_issued"
    crew.put_to_work(c, crew.day_lead)
    expect crew.day_lead.post("/permits/{c}/finish", "").text_at("status") == "finished"
  })
}

test "work begun on a permit counts as begun on the one that it's transferred to" with scenarios {
  with_server(() => {
    crew = muster()
    (b, c) = (crew.start_work(separator_b()), crew.prepare(around_crossover()))
    expect crew.authority.post("/permits/{b}/stop", leaking).status() == 200
    path = "/permits/{b}/transfer"
    expect refusal(crew.day_lead, path, destination(c)) == "403 wrong_role"
    expect crew.authority.post(path, destination(c, "")).status() == 400
    write = Write { client: crew.authority, path, body: destination(c) }
    expect write.send().status() == 200
    crew.expect_fresh_repeats(b, [write])

    expect refusal(crew.planner, "/permits/{c}/cancel") == "409 work_has_begun"
    for (from, to) in [(c, b), (b, c)] { expect error_of(crew.transfer(from, to)) == "409 ended" }
    expect crew.transfer(b, "none").status() == 404 and crew.transfer("none", b).status() == 404
    report(crew.verifier, "V-102")
    expect crew.status(c) == "stopped"
    expect crew.planner.get("/permits/{c}").text_at("stopped.by") == "vera"
  })
}

test "a permit that's canceled as work moves to it either ends or gets the work" with scenarios {
  with_server(() => {
    crew = muster()
    (b, c) = (crew.start_work(separator_b()), crew.prepare(around_crossover()))
    report(crew.verifier, "V-301")
    statuses = statuses_of(
      race(() => crew.transfer(b, c), () => crew.planner.post("/permits/{c}/cancel", ""))
    )
    outcome = "{crew.status(b)} {crew.status(c)}"
    expect (statuses == [200, 409] and outcome == "transferred stopped")
      or (statuses == [409, 200] and outcome == "stopped canceled")
  })
}

// The titles of the work that a permit has inherited, and then the id that its own has gone to.
fn Crew.lineage(self, shown: Reply) -> (List<Text>, Text?) {
  permit = json.parse(shown.body)
  titles: List<Text> = permit.at("inherited").items().map(work => {
    title = work.at("title").text()
    expect @planner.get("/permits/{work.at("id").text()}").text_at("title") == title
    title
  })

  expect permit.at("transferred_to").as_text() is not none or not shown.contains("transferred_to")
  (titles, permit.at("transferred_to").as_text())
}

fn Crew.lineage_of(self, id: Str) -> (List<Text>, Text?) { @lineage(@planner.get("/permits/{id}")) }

const demister = "Replace the demister"

test "a permit shows the work that has come to it, through any number of transfers" with scenarios {
  with_server(() => {
    crew = muster()
    nora = crew.night_lead
    (b, c) = (crew.prepare(separator_b(), demister), crew.prepare(around_crossover(), "Paint"))
    crew.put_to_work(b, crew.day_lead)
    crew.put_to_work(c, nora)
    for id in [b, c] { expect crew.lineage_of(id) == ([], none) }
    report(crew.verifier, "V-301")
    expect crew.lineage(crew.transfer(b, c)) == ([], c)
    inherited = json.object().put("id", b).put("title", demister).finish()
    for shown in [
      crew.issue(c, "nora"),
      nora.post("/permits/{c}/accept", ""),
      nora.get("/permits/{c}"),
    ] {
      expect shown.json_at("inherited") == "[{inherited}]"
    }

    g = crew.prepare(around_crossover(), "Inspect")
    expect crew.verifier.post("/permits/{c}/stop", leaking).status() == 200
    expect error_of(crew.transfer(c, b)) == "409 ended"
    expect [b, c, g].map(id => crew.lineage_of(id)) == [([], c), ([demister], none), ([], none)]
    expect crew.transfer(c, g).status() == 200
    kill()
    start([])
    expect [b, c, g].map(id => crew.lineage_of(id))
      == [([], c), ([demister], g), ([demister, "Paint"], none)]
    crew.put_to_work(g, nora)
    expect crew.lineage(nora.post("/permits/{g}/finish", "")) == ([demister, "Paint"], none)
    expect not ["inherited", "transferred_to"].any(field => nora.get("/permits").contains(field))
  })
}

test "however work is moved about, each permit shows all that has come to it" (seed: u32)
    with scenarios {
  set_time_limit(5m)
  with_server(() => {
    crew = muster()
    var rng = random.new(seed), live: List<Int> = [0, 1, 2, 3, 4]
    ids = live.map(number => crew.prepare(separator_b(), "Job {number}"))
    var ledger: List<(List<Text>, Text?)> = List.filled(ids.size, ([], none))
    while not live.is_empty() {
      from = live.swap_remove(rng.below(live.size))
      permit = "/permits/{ids[from]}"
      expect crew.lineage(crew.issue(ids[from], "dag")) == ledger[from]
      expect crew.lineage(crew.day_lead.post("{permit}/accept", "")) == ledger[from]
      if live.is_empty() or rng.below(5) == 0 {
        expect crew.lineage(crew.day_lead.post("{permit}/finish", "")) == ledger[from]
        continue
      }

      to = live[rng.below(live.size)]
      ledger[to].0 = (ledger[to].0 + ledger[from].0 + ["Job {from}"]).sorted()
      ledger[from].1 = ids[to]
      expect crew.setter.post("{permit}/stop", leaking).status() == 200
      expect crew.lineage(crew.transfer(ids[from], ids[to])) == ledger[from]
    }

    expect ids.map(id => crew.lineage_of(id)) == ledger
  })
}

fn with_sample_line() -> Piping {
  var drawing = platform()
  drawing.sections.push("sample_line")
  drawing.valves.push(Valve {
    tag: "V-107",
    from: "separator_a",
    to: "sample_line",
    normal: :closed,
  })

  drawing.vents.push(Vent { tag: "D-107", section: "sample_line" })
  drawing
}

fn sample_line() -> Plan {
  Plan { ..separator_a(), work: ["sample_line"], open: ["D-107"] }
}

// The example platform, less these sections, valves and vents.
fn without(names: [Str]) -> Piping {
  var drawing = platform()
  drawing.sections.retain(section => not names.has(section))
  drawing.valves.retain(valve => not names.has(valve.tag))
  drawing.vents.retain(vent => not names.has(vent.tag))
  drawing
}

fn with_normal(take drawing: Piping, tag: Str, normal: Position) -> Piping {
  for edit valve in drawing.valves {
    if valve.tag == tag { valve.normal = normal }
  }

  drawing
}

fn Crew.read_all(self, paths: [Text]) -> List<Text> { paths.map(path => @admin.get(path).body) }

// The drawing is accepted and logged, and nothing else that's shown of the board changes.
fn Crew.expect_to_load(self, drawing: Piping, id: Str) {
  paths = board_reads(id).filter(path => path != "/piping" and path != "/log")
  (shown, lines) = (@read_all(paths), logged(@admin.get("/log")))
  expect @load(drawing).status() == 204
  expect @admin.get("/piping").body == json.encode(drawing)
  expect @read_all(paths) == shown and logged(@admin.get("/log")) == lines + ["root piping"]
}

// Returns the refusal of a drawing, which has to change nothing.
fn Crew.fail_to_load(self, drawing: Piping, id: Str) -> Reply {
  shown = @read_all(board_reads(id))
  refused = @load(drawing)
  expect @read_all(board_reads(id)) == shown
  refused
}

fn changed_tags(refused: Reply) -> Text {
  expect error_of(refused) == "409 piping_in_use"
  refused.json_at("details")
}

test "a new line can be drawn and planned for while a crew works elsewhere" with scenarios {
  with_server(() => {
    crew = muster()
    b = crew.start_work(separator_b())
    verdict = crew.planner.post("/plans/check", json.encode(sample_line()))
    expect [0, 1].map(i => verdict.text_at("problems.{i}.kind"))
      == ["unknown_sections", "unknown_tags"]
    crew.expect_to_load(with_sample_line(), b)
    expect crew.status(b) == "working" and crew.unsigned(b) == []
    expect crew.submit(sample_line()).status() == 201

    kill()
    start([])
    expect crew.planner.get("/piping").contains("V-107")
    finished = crew.day_lead.post("/permits/{b}/finish", "")
    expect tags_in(finished.json_at("restoration.safe_to_restore"))
      == ["D-202", "V-201", "V-202", "V-203", "V-204"]
    expect tags_in(finished.json_at("restoration.still_held")) == ["V-301", "V-302"]
  })
}

test "under a live permit, a drawing may be the same, in another order, or lack what isn't held"
    with scenarios {
  with_server(() => {
    crew = muster()
    b = crew.start_work(separator_b())
    expect crew.authority.put("/piping", platform_json).status() == 403
    crew.expect_to_load(platform(), b)

    Piping { sections, sources, valves, vents } = platform()
    turned = valves.map(valve => {
      if valve.tag == "V-201" { Valve { ..valve, from: valve.to, to: valve.from } } else { valve }
    })

    reversed = Piping {
      sections: sections.reversed(),
      sources: sources.reversed(),
      valves: turned.reversed(),
      vents: vents.reversed(),
    }

    crew.expect_to_load(reversed, b)
    crew.expect_to_load(without(["V-105", "level_gauge"]), b)
    expect crew.status(b) == "working"
  })
}

test "a drawing is refused for its flaws, and then for the held valves that it changes"
    with scenarios {
  with_server(() => {
    crew = muster()
    b = crew.start_work(separator_b())
    opened = with_normal(platform(), "V-301", :open)
    expect changed_tags(crew.fail_to_load(opened, b)) == `["V-301"]`

    moved = platform_json
      .replace("V-204", "V-205")
      .replace(`"D-202", "section": "separator_b"`, `"D-202", "section": "b_outlet"`)

    expect changed_tags(crew.fail_to_load(json.decode<Piping>(moved), b)) == `["D-202","V-204"]`
    expect error_of(crew.fail_to_load(Piping { ..opened, sources: [] }, b)) == "422 invalid_piping"
  })
}

test "a released or taken valve counts as held until it's restored" with scenarios {
  with_server(() => {
    crew = muster()
    (ola, b) = (crew.setter, crew.start_work(separator_b()))
    _ = crew.day_lead.post("/permits/{b}/finish", "")
    expect ola.post("/valves/D-202/take", "").status() == 200
    crew.expect_to_load(with_sample_line(), b)
    held = ola.get("/valves")
    expect held.text_at("valves.0.tag") == "D-202" and held.text_at("valves.0.taken_by") == "ola"
    expect tags_where(held.json_at("valves"), waits_for_d_202) == separator_b().close
    expect changed_tags(crew.fail_to_load(without(["D-202"]), b)) == `["D-202"]`

    expect ola.post("/valves/D-202/restore", closed).status() == 204
    expect changed_tags(crew.fail_to_load(without(["D-202", "V-201"]), b)) == `["V-201"]`
    crew.expect_to_load(without(["D-202"]), b)
    expect crew.restore_what_is_allowed() == []
    crew.expect_to_load(without(["D-202", "V-201"]), b)
  })
}

test "a drawing leaves failures and stops as they were" with scenarios {
  with_server(() => {
    crew = muster()
    b = crew.start_work(separator_b())
    for tag in ["V-201", "V-105"] { report(crew.verifier, tag) }
    crew.expect_to_load(without(["V-105", "level_gauge"]), b)
    permit = crew.planner.get("/permits/{b}")
    expect ["status", "stopped.by", "stopped.tag"].map(field => permit.text_at(field))
      == ["stopped", "vera", "V-201"]
    expect tags_in(crew.planner.get("/failures").json_at("failures")) == ["V-105", "V-201"]
  })
}

test "a take outlasts a drawing, and the next plan gets the new normal positions" with scenarios {
  with_server(() => {
    crew = muster()
    b = crew.submit(separator_b()).text_at("id")
    expect crew.setter.post("/permits/{b}/valves/V-201/take", "").status() == 200
    crew.expect_to_load(with_normal(with_sample_line(), "V-101", :closed), b)
    expect crew.setter.post("/permits/{b}/valves/V-201/set", closed).status() == 200

    canceled = crew.planner.post("/permits/{crew.submit(sample_line()).text_at("id")}/cancel", "")
    safe = canceled.json_at("restoration.safe_to_restore")
    expect tags_where(safe, valve => valve.at("normal").text() == "closed") == ["D-107", "V-101"]
    expect tags_where(safe, valve => valve.at("normal").text() == "open").first() == "V-102"
  })
}

test "a drawing with a bypass is refused for the crew behind it, and then for their open vent"
    with scenarios {
  with_server(() => {
    (crew, bypassed) = (muster(), with_bypass("wells", "separator_b"))
    b = crew.start_work(separator_b())
    for_crew = crew.fail_to_load(bypassed, b)
    expect changed_tags(for_crew) == "[]"
    expect for_crew.json_at("permits") == json.encode([b]) and for_crew.json_at("vents") == "[]"

    finished = crew.day_lead.post("/permits/{b}/finish", "")
    for_vent = crew.fail_to_load(bypassed, b)
    expect changed_tags(for_vent) == "[]"
    expect for_vent.json_at("permits") == "[]" and for_vent.json_at("vents") == `["D-202"]`

    crew.restore_listed(finished)
    crew.expect_to_load(bypassed, b)
    expect error_of(crew.submit(separator_b())) == "422 unsafe_plan"
  })
}

test "a drawing that arrives as a permit's last barrier is verified never exposes its vent"
    with scenarios {
  with_server(() => {
    crew = muster()
    b = crew.submit(separator_b()).text_at("id")
    crew.isolate(b, Plan { ..separator_b(), close: separator_b().close[1..], open: [] })
    for step in ["take", "set"] {
      expect crew.setter.post("/permits/{b}/valves/V-201/{step}", closed).status() == 200
    }

    replies = race_all(3, i => match i {
      0 => crew.verifier.post("/permits/{b}/valves/V-201/verify", closed)
      1 => crew.planner.post("/permits/{b}/cancel", "")
      else => crew.load(with_bypass("wells", "separator_b"))
    })

    // The drawing gets in only after the cancel, and only if that came before the verify.
    expect statuses_of(replies) is [200, 200, 409] | [409, 200, 409] | [409, 200, 204]
  })
}

test "whatever fails, a drawing is loaded along with its line in the log, and the work goes on"
    with scenarios {
  set_time_limit(5m)
  with_server(() => {
    crew = muster()
    b = crew.start_work(separator_b())
    reply = simulate(() => crew.load(with_sample_line()))
    is_loaded = crew.planner.get("/piping").contains("V-107")
    if reply.end is :status(204) { expect is_loaded }
    expect (logged(crew.planner.get("/log")).last() == "root piping") == is_loaded
    expect crew.status(b) == "working"
  })
}

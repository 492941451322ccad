// Loading the piping, at first and under live permits.
import json
import server/scenarios { Reply, kill, start }
import ../main { with_server }
import ../piping { Piping, Position, Valve, Vent }
import ../plans { Plan }
import ../samples { platform, platform_json, separator_a, separator_b, with_bypass }
import ./calls {
  board_reads, closed, error_of, logged, race, race_all, statuses_of, tags_in, tags_where,
  waits_for_d_202,
}
import ./crew { Crew, muster, report, signed_in }

fn with_sample_line() -> Piping {
  var drawing = platform()
  drawing.sections.push("sample_line")
  drawing.valves.push(Valve {
    tag: "V-107",
    from: "separator_a",
    to: "sample_line",
    normal: :closed,
  })

  drawing.vents.push(Vent { tag: "D-107", section: "sample_line" })
  drawing
}

fn sample_line() -> Plan {
  Plan { ..separator_a(), work: ["sample_line"], open: ["D-107"] }
}

// The example platform, less these sections, valves and vents.
fn without(names: [Str]) -> Piping {
  var drawing = platform()
  drawing.sections.retain(section => not names.has(section))
  drawing.valves.retain(valve => not names.has(valve.tag))
  drawing.vents.retain(vent => not names.has(vent.tag))
  drawing
}

fn with_normal(take drawing: Piping, tag: Str, normal: Position) -> Piping {
  for edit valve in drawing.valves {
    if valve.tag == tag { valve.normal = normal }
  }

  drawing
}

fn Crew.read_all(self, paths: [Text]) -> List<Text> { paths.map(path => @admin.get(path).body) }

// The drawing is accepted and logged, and nothing else that's shown of the board changes.
fn Crew.expect_to_load(self, drawing: Piping, id: Str) {
  paths = board_reads(id).filter(path => path != "/piping" and path != "/log")
  (shown, lines) = (@read_all(paths), logged(@admin.get("/log")))
  expect @load(drawing).status() == 204
  expect @admin.get("/piping").body == json.encode(drawing)
  expect @read_all(paths) == shown and logged(@admin.get("/log")) == lines + ["root piping"]
}

// Returns the refusal of a drawing, which has to change nothing.
fn Crew.fail_to_load(self, drawing: Piping, id: Str) -> Reply {
  shown = @read_all(board_reads(id))
  refused = @load(drawing)
  expect @read_all(board_reads(id)) == shown
  refused
}

fn changed_tags(refused: Reply) -> Text {
  expect error_of(refused) == "409 piping_in_use"
  refused.json_at("details")
}

test "an admin loads the piping, and those who have a role can read it" with scenarios {
  with_server(() => {
    (admin, ann) = (signed_in("/login", "root"), signed_in("/join", "ann"))
    expect admin.get("/piping").status() == 404
    expect ann.put("/piping", platform_json).status() == 403
    expect admin.put("/piping", platform_json).status() == 204

    refused = admin.put("/piping", platform_json.replace("V-102", "V-101"))
    expect refused.status() == 422
    expect refused.json_at("details") == `[{"kind":"repeated_tag","name":"V-101"}]`

    expect ann.get("/piping").status() == 403
    _ = admin.put("/people/ann/role", `{"role":"operator"}`)
    expect ann.get("/piping").body == json.encode(platform())
    _ = admin.put("/people/ann/role", `{"role":null}`)
    expect ann.get("/piping").status() == 403
  })
}

test "a new line can be drawn and planned for while a crew works elsewhere" with scenarios {
  with_server(() => {
    crew = muster()
    b = crew.start_work(separator_b())
    verdict = crew.planner.post("/plans/check", json.encode(sample_line()))
    expect [0, 1].map(i => verdict.text_at("problems.{i}.kind"))
      == ["unknown_sections", "unknown_tags"]
    crew.expect_to_load(with_sample_line(), b)
    expect crew.status(b) == "working" and crew.unsigned(b) == []
    expect crew.submit(sample_line()).status() == 201

    kill()
    start([])
    expect crew.planner.get("/piping").contains("V-107")
    finished = crew.day_lead.post("/permits/{b}/finish", "")
    expect tags_in(finished.json_at("restoration.safe_to_restore"))
      == ["D-202", "V-201", "V-202", "V-203", "V-204"]
    expect tags_in(finished.json_at("restoration.still_held")) == ["V-301", "V-302"]
  })
}

test "under a live permit, a drawing may be the same, in another order, or lack what isn't held"
    with scenarios {
  with_server(() => {
    crew = muster()
    b = crew.start_work(separator_b())
    expect crew.authority.put("/piping", platform_json).status() == 403
    crew.expect_to_load(platform(), b)

    Piping { sections, sources, valves, vents } = platform()
    turned = valves.map(valve => {
      if valve.tag == "V-201" { Valve { ..valve, from: valve.to, to: valve.from } } else { valve }
    })

    reversed = Piping {
      sections: sections.reversed(),
      sources: sources.reversed(),
      valves: turned.reversed(),
      vents: vents.reversed(),
    }

    crew.expect_to_load(reversed, b)
    crew.expect_to_load(without(["V-105", "level_gauge"]), b)
    expect crew.status(b) == "working"
  })
}

test "a drawing is refused for its flaws, and then for the held valves that it changes"
    with scenarios {
  with_server(() => {
    crew = muster()
    b = crew.start_work(separator_b())
    opened = with_normal(platform(), "V-301", :open)
    expect changed_tags(crew.fail_to_load(opened, b)) == `["V-301"]`

    moved = platform_json
      .replace("V-204", "V-205")
      .replace(`"D-202", "section": "separator_b"`, `"D-202", "section": "b_outlet"`)

    expect changed_tags(crew.fail_to_load(json.decode<Piping>(moved), b)) == `["D-202","V-204"]`
    expect error_of(crew.fail_to_load(Piping { ..opened, sources: [] }, b)) == "422 invalid_piping"
  })
}

test "a released or taken valve counts as held until it's restored" with scenarios {
  with_server(() => {
    crew = muster()
    (ola, b) = (crew.setter, crew.start_work(separator_b()))
    _ = crew.day_lead.post("/permits/{b}/finish", "")
    expect ola.post("/valves/D-202/take", "").status() == 200
    crew.expect_to_load(with_sample_line(), b)
    held = ola.get("/valves")
    expect held.text_at("valves.0.tag") == "D-202" and held.text_at("valves.0.taken_by") == "ola"
    expect tags_where(held.json_at("valves"), waits_for_d_202) == separator_b().close
    expect changed_tags(crew.fail_to_load(without(["D-202"]), b)) == `["D-202"]`

    expect ola.post("/valves/D-202/restore", closed).status() == 204
    expect changed_tags(crew.fail_to_load(without(["D-202", "V-201"]), b)) == `["V-201"]`
    crew.expect_to_load(without(["D-202"]), b)
    expect crew.restore_what_is_allowed() == []
    crew.expect_to_load(without(["D-202", "V-201"]), b)
  })
}

test "a drawing leaves failures and stops as they were" with scenarios {
  with_server(() => {
    crew = muster()
    b = crew.start_work(separator_b())
    for tag in ["V-201", "V-105"] { report(crew.verifier, tag) }
    crew.expect_to_load(without(["V-105", "level_gauge"]), b)
    permit = crew.planner.get("/permits/{b}")
    expect ["status", "stopped.by", "stopped.tag"].map(field => permit.text_at(field))
      == ["stopped", "vera", "V-201"]
    expect tags_in(crew.planner.get("/failures").json_at("failures")) == ["V-105", "V-201"]
  })
}

test "a take outlasts a drawing, and the next plan gets the new normal positions" with scenarios {
  with_server(() => {
    crew = muster()
    b = crew.submit(separator_b()).text_at("id")
    expect crew.setter.post("/permits/{b}/valves/V-201/take", "").status() == 200
    crew.expect_to_load(with_normal(with_sample_line(), "V-101", :closed), b)
    expect crew.setter.post("/permits/{b}/valves/V-201/set", closed).status() == 200

    canceled = crew.planner.post("/permits/{crew.submit(sample_line()).text_at("id")}/cancel", "")
    safe = canceled.json_at("restoration.safe_to_restore")
    expect tags_where(safe, valve => valve.at("normal").text() == "closed") == ["D-107", "V-101"]
    expect tags_where(safe, valve => valve.at("normal").text() == "open").first() == "V-102"
  })
}

test "a drawing with a bypass is refused for the crew behind it, and then for their open vent"
    with scenarios {
  with_server(() => {
    (crew, bypassed) = (muster(), with_bypass("wells", "separator_b"))
    b = crew.start_work(separator_b())
    for_crew = crew.fail_to_load(bypassed, b)
    expect changed_tags(for_crew) == "[]"
    expect for_crew.json_at("permits") == json.encode([b]) and for_crew.json_at("vents") == "[]"

    finished = crew.day_lead.post("/permits/{b}/finish", "")
    for_vent = crew.fail_to_load(bypassed, b)
    expect changed_tags(for_vent) == "[]"
    expect for_vent.json_at("permits") == "[]" and for_vent.json_at("vents") == `["D-202"]`

    crew.restore_listed(finished)
    crew.expect_to_load(bypassed, b)
    expect error_of(crew.submit(separator_b())) == "422 unsafe_plan"
  })
}

test "a drawing that arrives with a plan is either refused or used to check it" with scenarios {
  with_server(() => {
    (crew, stricter) =
      (muster(), platform_json.replace(`"required_closed": 2`, `"required_closed": 3`))
    statuses =
      statuses_of(race(() => crew.admin.put("/piping", stricter), () => crew.submit(separator_b())))
    expect statuses == [204, 422] or statuses == [409, 201]
  })
}

test "a drawing that arrives as a permit's last barrier is verified never exposes its vent"
    with scenarios {
  with_server(() => {
    crew = muster()
    b = crew.submit(separator_b()).text_at("id")
    crew.isolate(b, Plan { ..separator_b(), close: separator_b().close[1..], open: [] })
    for step in ["take", "set"] {
      expect crew.setter.post("/permits/{b}/valves/V-201/{step}", closed).status() == 200
    }

    replies = race_all(3, i => match i {
      0 => crew.verifier.post("/permits/{b}/valves/V-201/verify", closed)
      1 => crew.planner.post("/permits/{b}/cancel", "")
      else => crew.load(with_bypass("wells", "separator_b"))
    })

    // The drawing gets in only after the cancel, and only if that came before the verify.
    expect statuses_of(replies) is [200, 200, 409] | [409, 200, 409] | [409, 200, 204]
  })
}

test "whatever fails, a drawing is loaded along with its line in the log, and the work goes on"
    with scenarios {
  set_time_limit(5m)
  with_server(() => {
    crew = muster()
    b = crew.start_work(separator_b())
    reply = simulate(() => crew.load(with_sample_line()))
    is_loaded = crew.planner.get("/piping").contains("V-107")
    if reply.end is :status(204) { expect is_loaded }
    expect (logged(crew.planner.get("/log")).last() == "root piping") == is_loaded
    expect crew.status(b) == "working"
  })
}

import random
import ./samples {
  isolating_steps, level_gauge, person, platform, separator_a, separator_b, shuts_gauge, signed,
  with_bypass,
}

fn board_with(plans: [(Str, Plan)]) -> Board {
  var board = Board()
  board.replace_piping(platform())
  for (id, plan) in plans { board.submit(id, plan) }
  board
}

// The example platform, with a vented section that's joined to nothing.
fn with_spare() -> Piping {
  var drawing = platform()
  drawing.sections.push("spare")
  drawing.vents.push(Vent { tag: "D-401", section: "spare" })
  drawing
}

fn Board.submit(edit self, id: Str, plan: Plan) {
  @add_permit(id, Permit("work", plan, signed("pia")))
}

fn Board.plan(self, id: Str) -> Plan { (@permit(id) else panic("no such permit")).plan }

fn Board.isolate(edit self, id: Str) {
  for (step, name) in isolating_steps(@plan(id)) {
    if step is :set(seen) { _ = @take_valve(seen.tag, id, person(name)) }
    @sign_step(id, step, signed(name))
  }
}

fn Board.take_and_restore(edit self, tag: Tag, position: Position) {
  expect @take_valve(tag, none, person("ola")).position == position
  @restore(tag, position, person("ola"))
}

fn Board.list(self, id: Str) -> Restoration { @restoration(id) else panic("no such permit") }

fn Board.safe_tags(self, id: Str) -> List<Tag> { @list(id).safe_to_restore.map(valve => valve.tag) }

// Ends a permit, and returns the valves that are then safe to restore.
fn Board.end(edit self, id: Str) -> List<Tag> {
  @sign_step(id, :cancel, signed("pia"))
  @safe_tags(id)
}

test "an unsafe plan gets no permit, and holds nothing" {
  var board = board_with([])
  expect board.submit("a", Plan { ..separator_a(), open: [] }) fails Refusal.unsafe_plan(_)
  expect board.permit("a") is none and board.holds.size() == 0
}

test "permits share a valve that they want in the same position" {
  board = board_with([("a", separator_a()), ("b", separator_b())])
  expect board.relying_on("V-301") == ["a", "b"] and board.relying_on("V-101") == ["a"]
}

test "a permit can't close another's drain, or open another's barrier" {
  var board = board_with([("gauge", level_gauge())])
  expect board.submit("a", shuts_gauge()) fails Refusal.conflicts(_)
  expect board.conflicts(shuts_gauge()) is [valve]
    and valve.tag == "V-105"
    and valve.permits == ["gauge"]

  board = board_with([("a", shuts_gauge())])
  expect board.submit("gauge", level_gauge()) fails Refusal.conflicts(_)
  expect board.relying_on("V-101") == ["a"]
}

test "a held valve can't change in the drawing, and any other can" {
  var board = board_with([("a", separator_a())]), drawing = platform()
  drawing.vents.retain(vent => vent.tag != "D-201")
  board.replace_piping(drawing)
  drawing.vents.retain(vent => vent.tag != "D-101")
  expect board.replace_piping(drawing) fails Refusal.piping_in_use(["D-101"])
}

test "there's a limit on live permits" {
  var board = board_with([])
  plan = separator_b()
  for number in 0..max_live_permits { board.submit("{number}", plan) }
  expect board.submit("last", plan) fails Refusal.too_many_permits
}

test "ending a permit releases its vents and then its valves, apart from those that another needs" {
  var board = board_with([("a", separator_a()), ("b", separator_b())])
  board.isolate("a")
  expect board.list("a").safe_to_restore == []
  expect board.end("a") == ["D-101", "D-102", "D-103", "V-101", "V-102", "V-103", "V-104", "V-106"]
  expect board.list("a").still_held.map(valve => (valve.tag, valve.permits))
    == [("V-301", ["b"]), ("V-302", ["b"])]
}

test "the last permit on a valve lists the vents that other crews have left open behind it" {
  var board = board_with([("a", separator_a()), ("b", separator_b())])
  for id in ["a", "b"] { board.isolate(id) }
  _ = board.end("a")
  expect board.end("b") == ["D-202", "D-101", "D-102", "D-103"] + separator_b().close
}

// This isolates both separators as one, so it needs nothing closed on the crossover.
fn both_separators() -> Plan {
  close: List<Tag> = [
    "V-101", "V-102", "V-103", "V-104", "V-106", "V-201", "V-202", "V-203", "V-204",
  ]
  Plan { work: ["separator_b"], close, open: ["D-202"] }
}

test "a shared vent keeps its old barriers until the other permit's are verified" {
  var board = board_with([("b", separator_b()), ("both", both_separators())])
  board.isolate("b")
  if each(false, true) {
    board.isolate("both")
    expect board.end("b") == ["V-301", "V-302"]
  } else {
    expect board.end("b") == []
    expect board.held_valve("V-301")?.waits_for == ["D-202"]
    board.submit("b again", separator_b())  // What isn't released can still be shared.
  }
}

test "the last permit on a vent lists the valves that other crews have left closed for it" {
  var board = board_with([("b", separator_b()), ("both", both_separators())])
  board.isolate("both")
  expect board.end("both") == []
  board.isolate("b")
  expect board.end("b")
    == ["D-202"] + separator_b().close + ["V-101", "V-102", "V-103", "V-104", "V-106"]
}

test "valves that were left for a vent keep their order, on the list of the end that released them" {
  backwards = Plan { ..both_separators(), close: both_separators().close.reversed() }
  var board = board_with([("first", separator_b()), ("last", separator_b()), ("both", backwards)])
  board.isolate("both")
  for id in ["both", "first", "last"] { _ = board.end(id) }
  board.take_and_restore("D-202", :closed)
  lists = ["first", "last"].map(id => board.safe_tags(id))
  expect lists[0] == separator_b().close
  expect lists[1] == separator_b().close + ["V-106", "V-104", "V-103", "V-102", "V-101"]
}

test "a permit that never had its barriers leaves none behind" {
  var board = board_with([("b", separator_b()), ("both", both_separators())])
  expect board.end("b") == ["V-301", "V-302"]
}

test "no new permit can rely on a valve that an operator has been told to restore" {
  var board = board_with([("a", separator_a())])
  _ = board.end("a")
  expect board.submit("b", separator_b()) fails Refusal.conflicts(_)
  expect board.conflicts(separator_b()).map(valve => valve.tag) == ["V-301", "V-302"]
}

test "a valve is restored to its normal position, after its vents and when nobody relies on it" {
  var board = board_with([("a", separator_a()), ("b", separator_b())])
  board.isolate("b")
  expect board.restore("D-202", :closed, person("ola")) fails Refusal.still_needed(_)
  _ = board.end("b")
  expect board.restore("V-201", :open, person("ola")) fails Refusal.still_needed(_)
  expect board.restore("D-202", :open, person("ola")) fails Refusal.not_normal
  board.take_and_restore("D-202", :closed)
  board.take_and_restore("V-201", :open)
  expect board.restore("V-201", :open, person("ola")) fails Refusal.not_held
  expect board.restore("V-301", :closed, person("ola")) fails Refusal.still_needed(_)
}

test "an old permit's list is complete even if its valve has since been held the other way" {
  var board = board_with([("gauge", level_gauge())])
  for tag in board.end("gauge") {
    board.take_and_restore(tag, platform().normal_positions()[tag])
  }

  // V-105 is all that the two plans share, so it alone brings D-401 onto the old list.
  board.replace_piping(with_spare())
  board.submit("later", Plan { work: ["spare"], close: ["V-105"], open: ["D-401"] })
  board.isolate("later")
  _ = board.end("later")
  expect board.safe_tags("gauge") == ["D-401", "V-105"]
}

// A line of 3,000 valves from the wells, with two vents at its end.
fn long_line() -> Piping {
  sections: List<Section> = List.filled_by(3_001, i => "s{i}")
  valves = List.filled_by(3_000, i => {
    piping.Valve { tag: "V{i}", from: sections[i], to: sections[i + 1], normal: :open }
  })

  vents = List.filled_by(2, i => piping.Vent { tag: "D{i}", section: "s3000" })
  Piping { sections, sources: [piping.Source { section: "s0", required_closed: 1 }], valves, vents }
}

// Ending a permit saves up to 200 holds in one change, so it fails if they can grow without limit.
test "no run of permits leaves more than 1,000 valves closed for one vent" (seed: u32) {
  set_time_limit(120s)
  var board = Board(), rng = random.new(seed)
  board.replace_piping(long_line())
  board.submit("waiting", Plan { work: ["s3000"], close: ["V0"], open: ["D0", "D1"] })
  var live = List<Text>()
  for number in 0..15 {
    close: List<Tag> = List.filled_by(150 + rng.below(51), i => "V{200 * number + i}")
    open: List<Tag> = if rng.below(2) == 0 { ["D0", "D1"] } else { ["D{rng.below(2)}"] }
    board.submit("{number}", Plan { work: ["s3000"], close, open })
    board.isolate("{number}") catch _ { expect number >= 5 }  // The first five always fit.
    live.push("{number}")
    while not live.is_empty() and rng.below(5) > 0 {
      board.sign_step(live.swap_remove(rng.below(live.size)), :cancel, signed("pia"))
      for vent in ["D0", "D1"] {
        expect board.holds.get(vent) is some(hold) and hold.waiting.size <= 1_000
      }
    }
  }
}

test "permits that all lose their barriers at once still have room to end, or to be repaired" {
  set_time_limit(120s)
  var board = Board()
  board.replace_piping(long_line())
  for number, count in [200, 200, 200, 200, 200, 5, 2] {
    close: List<Tag> = List.filled_by(count, i => if i == 0 { "V0" } else { "V{200 * number + i}" })
    board.submit("{number}", Plan { work: ["s3000"], close, open: ["D0"] })
  }

  // The first six close 1,000 different valves.
  for number in 0..6 { board.isolate("{number}") }
  expect board.isolate("6") fails Refusal.too_many_barriers(["D0"])
  for tag in board.plan("5").close {
    _ = board.report(tag)
    _ = board.clear_failure(tag)
  }

  for number in 0..5 { _ = board.end("{number}") }
  board.isolate("5")
  for id in ["5", "6"] { _ = board.end(id) }
  expect board.holds.get("D0")?.waiting.size == 1_000
}

test "the released valves are listed after their vents, whatever those are called" {
  var board = Board(), drawing = platform()
  drawing.vents.push(piping.Vent { tag: "VENT-1", section: "separator_b" })
  board.replace_piping(drawing)
  board.submit("b", Plan { ..separator_b(), open: ["VENT-1"] })
  board.isolate("b")
  _ = board.end("b")
  expect board.held_valves(true, "", 100).items.map(valve => valve.tag)
    == ["VENT-1"] + separator_b().close
}

test "a valve shows the first 200 vents that it waits for, and waits for them all" {
  count = each(199, 200, 201)
  vents: List<Tag> = List.filled_by(count, i => "D{i}")
  var board = Board(), drawing = platform()
  for tag in vents {
    drawing.vents.push(piping.Vent { tag, section: "separator_b" })
  }

  board.replace_piping(drawing)

  // D99 is the last in order of tag.
  board.submit("waiting", Plan { ..both_separators(), open: ["D99"] })
  for (id, open) in [("a", vents[..150]), ("b", vents[150..])] {
    board.submit(id, Plan { ..separator_b(), open })
    board.isolate(id)
    _ = board.end(id)
  }

  valve = board.held_valve("V-301") else panic("it's held")
  expect valve.waits_for == vents.sorted().first_items(200) and valve.waits_for_count == count
  expect not valve.is_released and board.held_valve("D0")?.waits_for_count == 0
  expect board.end("waiting")[..count].sorted() == vents.sorted()
  for tag in vents.sorted() {
    expect board.restore("V-301", :closed, person("ola")) fails Refusal.still_needed(_)
    board.take_and_restore(tag, :closed)
  }

  board.take_and_restore("V-301", :closed)
}

fn long_tags(letter: Str, count: Size) -> List<Tag> {
  List.filled_by(count, i => "{letter}{i.zero_pad(63)}")
}

// slow/many_vents.stet does the same through the routes.
test "the restoration of 8,400 vents behind 200 valves is complete, and small enough to send" {
  set_time_limit(5m)
  (close, vents) = (long_tags("V", 200), long_tags("D", 8_400))
  var board = Board()
  board.replace_piping(Piping {
    sections: ["wells", "tank"],
    sources: [piping.Source { section: "wells", required_closed: 1 }],
    valves: close.map(tag => piping.Valve { tag, from: "wells", to: "tank", normal: :open }),
    vents: vents.map(tag => piping.Vent { tag, section: "tank" }),
  })

  for number, open in vents.chunks(200) {
    var permit = Permit("work", Plan { work: ["tank"], close, open }, signed("pia"))
    for (step, name) in isolating_steps(permit.plan)[..400] { permit.sign_step(step, signed(name)) }
    board.add_permit("{number}", permit)
  }

  for number in 0..42 { board.sign_step("{number}", :cancel, signed("pia")) }
  listed = board.list("41").safe_to_restore
  expect listed.size == 8_600 and json.encode(listed).size < 5_000_000
  expect listed[..8_400].all(valve => valve.held is :open and valve.waits_for_count == 0)
  expect listed[8_400..].all(
    valve => valve.waits_for == vents[..200] and valve.waits_for_count == 8_400
  )
}

fn Board.report(edit self, tag: Tag) -> List<Text> {
  @report_failure(tag, Failure { reason: "Leaking", reported: signed("vera") })
}

fn Board.signed_valves(self, id: Str) -> List<Tag> {
  permit = @permit(id) else panic("no such permit")
  permit.plan.tags().filter(tag => permit.settings.has(tag))
}

test "a failed vent loses its own signatures, and a failed barrier those of every vent too" {
  var board = board_with([("a", separator_a()), ("b", separator_b()), ("old", separator_a())])
  for id in ["a", "b", "old"] { board.isolate(id) }
  _ = board.end("old")
  expect board.report("D-102") == ["a"]
  expect board.signed_valves("a") == separator_a().close + ["D-101", "D-103"]
  expect board.report("V-101") == ["a"]
  expect board.signed_valves("a") == separator_a().close[1..]
  for id in ["b", "old"] { expect board.signed_valves(id) == board.plan(id).tags() }
}

test "a later report acts again, and a clear brings back no signature" {
  var board = board_with([("b", separator_b())])
  _ = board.report("V-201")
  expect board.isolate("b") fails Refusal.valve_failed(["V-201"])
  expect board.signed_valves("b") == ["V-201"]
  _ = board.report("V-201")
  expect board.clear_failure("V-201") == ["b"] and board.signed_valves("b") == []
  expect board.clear_failure("V-201") fails Refusal.not_failed
  board.isolate("b")
}

test "a plan is refused for its failed valves only if nothing else is wrong with it" {
  var board = board_with([("gauge", level_gauge())])
  for tag in ["V-302", "D-102", "V-101", "V-201"] { _ = board.report(tag) }
  expect board.submit("a", Plan { ..separator_a(), open: [] }) fails Refusal.unsafe_plan(_)
  expect board.submit("a", shuts_gauge()) fails Refusal.conflicts(_)
  expect board.submit("a", separator_a()) fails Refusal.valve_failed(["D-102", "V-101", "V-302"])
}

test "a permit that has lost a barrier leaves its closed valves for its vent, and excuses nobody" {
  var board = board_with([("b", separator_b()), ("both", both_separators())])
  for id in ["b", "both"] { board.isolate(id) }
  _ = board.report("V-301")
  if each(false, true) { _ = board.report("V-302") }
  expect board.end("both") == []
  expect board.end("b").first() == "D-202"
  for tag in separator_b().close + both_separators().close {
    expect board.held_valve(tag)?.waits_for == ["D-202"]
  }
}

test "only those who are opening something behind a failed valve are called back, once each" {
  var board = board_with([("a", separator_a()), ("gauge", level_gauge()), ("b", separator_b())])
  for id in ["a", "gauge"] { board.isolate(id) }
  for tag in ["D-101", "D-102", "D-103", "V-105"] { _ = board.report(tag) }
  _ = board.take_valve("D-101", "a", person("tor"))
  _ = board.take_valve("D-102", "a", person("siv"))
  _ = board.take_valve("V-105", "gauge", person("tor"))
  _ = board.take_valve("V-202", "b", person("closer"))
  _ = board.end("b")
  _ = board.take_valve("V-201", none, person("restorer"))
  for tag in ["V-201", "V-301"] { _ = board.report(tag) }
  failures = board.failed_valves("", 100).items
  expect failures.map(failure => failure.call_back.join(" ")) == ["", "", "", "", "", "siv tor"]
}

test "a transferred permit's closed valves wait for a vent that its successor doesn't keep open" {
  with_bleed = Plan { ..separator_b(), open: ["D-202", "D-203"] }
  var board = board_with([("b", with_bleed), ("both", both_separators())])
  for id in ["b", "both"] { board.isolate(id) }
  board.sign_step("b", :issue(person("dag")), signed("astrid"))
  _ = board.report("V-301")
  board.transfer(Transfer { from: "b", to: "both", reason: "Long repair" }, signed("astrid"))
  listed = board.list("b").safe_to_restore
  expect listed.map(valve => valve.tag) == ["D-203", "V-301", "V-302"]
  expect listed[1..].all(valve => valve.waits_for == ["D-203"])
}

// What the drawing is refused for, as ids of permits and then tags of vents. If nothing, it's
// loaded.
fn Board.exposed_by(edit self, drawing: Piping) -> List<Text> {
  earlier = @piping()
  @replace_piping(drawing) catch refusal {
    :piping_exposes(exposed) = refusal else panic("no held valve has changed")
    expect @piping() == earlier
    return exposed.permits + exposed.vents
  }

  expect @piping() == drawing
  []
}

fn with_source(section: Section, required_closed: piping.ValveCount) -> Piping {
  Piping {
    ..platform(),
    sources: platform().sources + [piping.Source { section, required_closed }],
  }
}

test "a drawing can't leave a live permit short of closed valves, even one with none set yet" {
  var board = board_with([("a", separator_a()), ("b", separator_b())])
  if each(false, true) { board.isolate("b") }
  expect board.exposed_by(with_bypass("wells", each("separator_b", "b_inlet"))) == ["b"]
  expect board.exposed_by(with_source("separator_b", 1)) == ["b"]
  expect board.exposed_by(with_source("wells", 3)) == ["a", "b"]
  expect board.exposed_by(with_source("b_inlet", 1)) == []
  expect board.exposed_by(with_bypass("wells", "export_line")) == []
}

test "a drawing can't bring pressure to a live permit's bleed" {
  var board = board_with([("a", separator_a())])
  expect board.exposed_by(with_source("a_inlet", 1)) == ["a"]
}

test "an ended permit's vent needs one closed valve on each path, until it's restored" {
  var board = board_with([("b", separator_b())])
  board.isolate("b")
  _ = board.end("b")
  expect board.exposed_by(with_bypass("wells", "b_inlet")) == []
  expect board.exposed_by(with_source("wells", 3)) == []
  exposing = each(with_bypass("wells", "separator_b"), with_source("separator_b", 1))
  expect board.exposed_by(exposing) == ["D-202"]
  _ = board.take_valve("D-202", none, person("ola"))
  expect board.exposed_by(exposing) == ["D-202"]
  board.restore("D-202", :closed, person("ola"))
  expect board.exposed_by(exposing) == []
}

test "an ended permit needs nothing if it never had its barriers, or once its vents are shut" {
  var board = board_with([("gauge", level_gauge())])
  if each(false, true) {
    board.isolate("gauge")
    _ = board.end("gauge")
    board.take_and_restore("D-102", :closed)
  } else {
    _ = board.end("gauge")
  }

  expect board.exposed_by(with_bypass("wells", "separator_a")) == []
}

// The bypass gets round V-106, but not round V-302.
test "a vent counts the valves of every ended permit, and a live one's while they're verified" {
  bypassed = with_bypass("wash_water", "separator_a")
  var board = board_with([("both", both_separators()), ("b", separator_b())])
  board.isolate("both")
  _ = board.end("both")
  expect board.exposed_by(bypassed) == ["D-202"]
  board.isolate("b")
  match each("verified", "ended", "failed") {
    "ended" => _ = board.end("b")
    "failed" => {
      _ = board.report("V-302")
      expect board.exposed_by(bypassed) == ["D-202"]
      return
    }
    else => {}
  }

  expect board.exposed_by(bypassed) == []
  _ = board.report("V-302")
  expect board.exposed_by(bypassed) == []  // The same drawing can always be loaded again.
}

test "a vent isn't protected by a valve that could be restored before it" {
  var board = board_with([("both", both_separators()), ("a", separator_a())])
  for id in ["both", "a"] { board.isolate(id) }
  _ = board.end("both")
  var drawing = with_source("tank", 1)
  drawing.sections.push("tank")
  board.replace_piping(drawing)

  // Permit "a" keeps V-302 closed, but D-202 doesn't wait for it.
  drawing.valves.push(piping.Valve { tag: "V-901", from: "tank", to: "level_gauge", normal: :open })
  expect board.exposed_by(drawing) == ["a", "D-202"]
  _ = board.end("a")
  for tag in separator_a().open { board.take_and_restore(tag, :closed) }
  expect board.exposed_by(drawing) == ["D-202"]
}

test "a vent that was opened with no valve closed can't be joined to a source" {
  var board = Board(), drawing = with_spare()
  board.replace_piping(drawing)
  board.submit("spare", Plan { work: ["spare"], close: [], open: ["D-401"] })
  board.isolate("spare")
  _ = board.end("spare")
  drawing.valves.push(piping.Valve { tag: "V-401", from: "wells", to: "spare", normal: :closed })
  expect board.exposed_by(drawing) == ["D-401"]
}

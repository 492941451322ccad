import ../samples { level_gauge, person, platform, separator_a, separator_b, with_bypass }

// What the drawing is refused for, as ids of permits and then tags of vents. If nothing, it's
// loaded.
fn Board.exposed_by(edit self, drawing: Piping) -> List<Text> {
  earlier = @piping()
  @replace_piping(drawing) catch refusal {
    :piping_exposes(exposed) = refusal else panic("no held valve has changed")
    expect @piping() == earlier
    return exposed.permits + exposed.vents
  }

  expect @piping() == drawing
  []
}

fn with_source(section: Section, required_closed: piping.ValveCount) -> Piping {
  Piping {
    ..platform(),
    sources: platform().sources + [piping.Source { section, required_closed }],
  }
}

test "a held valve can't change in the drawing, and any other can" {
  var board = board_with([("a", separator_a())]), drawing = platform()
  drawing.vents.retain(vent => vent.tag != "D-201")
  board.replace_piping(drawing)
  drawing.vents.retain(vent => vent.tag != "D-101")
  expect board.replace_piping(drawing) fails Refusal.piping_in_use(["D-101"])
}

test "a drawing can't leave a live permit short of closed valves, even one with none set yet" {
  var board = board_with([("a", separator_a()), ("b", separator_b())])
  if each(false, true) { board.isolate("b") }
  expect board.exposed_by(with_bypass("wells", each("separator_b", "b_inlet"))) == ["b"]
  expect board.exposed_by(with_source("separator_b", 1)) == ["b"]
  expect board.exposed_by(with_source("wells", 3)) == ["a", "b"]
  expect board.exposed_by(with_source("b_inlet", 1)) == []
  expect board.exposed_by(with_bypass("wells", "export_line")) == []
}

test "a drawing can't bring pressure to a live permit's bleed" {
  var board = board_with([("a", separator_a())])
  expect board.exposed_by(with_source("a_inlet", 1)) == ["a"]
}

test "an ended permit's vent needs one closed valve on each path, until it's restored" {
  var board = board_with([("b", separator_b())])
  board.isolate("b")
  _ = board.end("b")
  expect board.exposed_by(with_bypass("wells", "b_inlet")) == []
  expect board.exposed_by(with_source("wells", 3)) == []
  exposing = each(with_bypass("wells", "separator_b"), with_source("separator_b", 1))
  expect board.exposed_by(exposing) == ["D-202"]
  _ = board.take_valve("D-202", none, person("ola"))
  expect board.exposed_by(exposing) == ["D-202"]
  board.restore("D-202", :closed, person("ola"))
  expect board.exposed_by(exposing) == []
}

test "an ended permit needs nothing if it never had its barriers, or once its vents are shut" {
  var board = board_with([("gauge", level_gauge())])
  if each(false, true) {
    board.isolate("gauge")
    _ = board.end("gauge")
    board.take_and_restore("D-102", :closed)
  } else {
    _ = board.end("gauge")
  }

  expect board.exposed_by(with_bypass("wells", "separator_a")) == []
}

// The bypass gets round V-106, but not round V-302.
test "a vent counts the valves of every ended permit, and a live one's while they're verified" {
  bypassed = with_bypass("wash_water", "separator_a")
  var board = board_with([("both", both_separators()), ("b", separator_b())])
  board.isolate("both")
  _ = board.end("both")
  expect board.exposed_by(bypassed) == ["D-202"]
  board.isolate("b")
  match each("verified", "ended", "failed") {
    "ended" => _ = board.end("b")
    "failed" => {
      _ = board.report("V-302")
      expect board.exposed_by(bypassed) == ["D-202"]
      return
    }
    else => {}
  }

  expect board.exposed_by(bypassed) == []
  _ = board.report("V-302")
  expect board.exposed_by(bypassed) == []  // The same drawing can always be loaded again.
}

test "a vent isn't protected by a valve that could be restored before it" {
  var board = board_with([("both", both_separators()), ("a", separator_a())])
  for id in ["both", "a"] { board.isolate(id) }
  _ = board.end("both")
  var drawing = with_source("tank", 1)
  drawing.sections.push("tank")
  board.replace_piping(drawing)

  // Permit "a" keeps V-302 closed, but D-202 doesn't wait for it.
  drawing.valves.push(piping.Valve { tag: "V-901", from: "tank", to: "level_gauge", normal: :open })
  expect board.exposed_by(drawing) == ["a", "D-202"]
  _ = board.end("a")
  for tag in separator_a().open { board.take_and_restore(tag, :closed) }
  expect board.exposed_by(drawing) == ["D-202"]
}

test "a vent that was opened with no valve closed can't be joined to a source" {
  var board = Board(), drawing = with_spare()
  board.replace_piping(drawing)
  board.submit("spare", Plan { work: ["spare"], close: [], open: ["D-401"] })
  board.isolate("spare")
  _ = board.end("spare")
  drawing.valves.push(piping.Valve { tag: "V-401", from: "wells", to: "spare", normal: :closed })
  expect board.exposed_by(drawing) == ["D-401"]
}

import ../samples {
  isolating_steps, level_gauge, person, platform, separator_a, separator_b, signed,
}

fn long_tags(letter: Str, count: Size) -> List<Tag> {
  List.filled_by(count, i => "{letter}{i.zero_pad(63)}")
}

test "ending a permit releases its vents and then its valves, apart from those that another needs" {
  var board = board_with([("a", separator_a()), ("b", separator_b())])
  board.isolate("a")
  expect board.list("a").safe_to_restore == []
  expect board.end("a") == ["D-101", "D-102", "D-103", "V-101", "V-102", "V-103", "V-104", "V-106"]
  expect board.list("a").still_held.map(valve => (valve.tag, valve.permits))
    == [("V-301", ["b"]), ("V-302", ["b"])]
}

test "the last permit on a valve lists the vents that other crews have left open behind it" {
  var board = board_with([("a", separator_a()), ("b", separator_b())])
  for id in ["a", "b"] { board.isolate(id) }
  _ = board.end("a")
  expect board.end("b") == ["D-202", "D-101", "D-102", "D-103"] + separator_b().close
}

test "the last permit on a vent lists the valves that other crews have left closed for it" {
  var board = board_with([("b", separator_b()), ("both", both_separators())])
  board.isolate("both")
  expect board.end("both") == []
  board.isolate("b")
  expect board.end("b")
    == ["D-202"] + separator_b().close + ["V-101", "V-102", "V-103", "V-104", "V-106"]
}

test "valves that were left for a vent keep their order, on the list of the end that released them" {
  backwards = Plan { ..both_separators(), close: both_separators().close.reversed() }
  var board = board_with([("first", separator_b()), ("last", separator_b()), ("both", backwards)])
  board.isolate("both")
  for id in ["both", "first", "last"] { _ = board.end(id) }
  board.take_and_restore("D-202", :closed)
  lists = ["first", "last"].map(id => board.safe_tags(id))
  expect lists[0] == separator_b().close
  expect lists[1] == separator_b().close + ["V-106", "V-104", "V-103", "V-102", "V-101"]
}

test "an old permit's list is complete even if its valve has since been held the other way" {
  var board = board_with([("gauge", level_gauge())])
  for tag in board.end("gauge") {
    board.take_and_restore(tag, platform().normal_positions()[tag])
  }

  // V-105 is all that the two plans share, so it alone brings D-401 onto the old list.
  board.replace_piping(with_spare())
  board.submit("later", Plan { work: ["spare"], close: ["V-105"], open: ["D-401"] })
  board.isolate("later")
  _ = board.end("later")
  expect board.safe_tags("gauge") == ["D-401", "V-105"]
}

test "a valve is restored to its normal position, after its vents and when nobody relies on it" {
  var board = board_with([("a", separator_a()), ("b", separator_b())])
  board.isolate("b")
  expect board.restore("D-202", :closed, person("ola")) fails Refusal.still_needed(_)
  _ = board.end("b")
  expect board.restore("V-201", :open, person("ola")) fails Refusal.still_needed(_)
  expect board.restore("D-202", :open, person("ola")) fails Refusal.not_normal
  board.take_and_restore("D-202", :closed)
  board.take_and_restore("V-201", :open)
  expect board.restore("V-201", :open, person("ola")) fails Refusal.not_held
  expect board.restore("V-301", :closed, person("ola")) fails Refusal.still_needed(_)
}

test "the released valves are listed after their vents, whatever those are called" {
  var board = Board(), drawing = platform()
  drawing.vents.push(piping.Vent { tag: "VENT-1", section: "separator_b" })
  board.replace_piping(drawing)
  board.submit("b", Plan { ..separator_b(), open: ["VENT-1"] })
  board.isolate("b")
  _ = board.end("b")
  expect board.held_valves(true, "", 100).items.map(valve => valve.tag)
    == ["VENT-1"] + separator_b().close
}

test "a valve shows the first 200 vents that it waits for, and waits for them all" {
  count = each(199, 200, 201)
  vents: List<Tag> = List.filled_by(count, i => "D{i}")
  var board = Board(), drawing = platform()
  for tag in vents {
    drawing.vents.push(piping.Vent { tag, section: "separator_b" })
  }

  board.replace_piping(drawing)

  // D99 is the last in order of tag.
  board.submit("waiting", Plan { ..both_separators(), open: ["D99"] })
  for (id, open) in [("a", vents[..150]), ("b", vents[150..])] {
    board.submit(id, Plan { ..separator_b(), open })
    board.isolate(id)
    _ = board.end(id)
  }

  valve = board.held_valve("V-301") else panic("it's held")
  expect valve.waits_for == vents.sorted().first_items(200) and valve.waits_for_count == count
  expect not valve.is_released and board.held_valve("D0")?.waits_for_count == 0
  expect board.end("waiting")[..count].sorted() == vents.sorted()
  for tag in vents.sorted() {
    expect board.restore("V-301", :closed, person("ola")) fails Refusal.still_needed(_)
    board.take_and_restore(tag, :closed)
  }

  board.take_and_restore("V-301", :closed)
}

// slow/many_vents.stet does the same through the routes.
test "the restoration of 8,400 vents behind 200 valves is complete, and small enough to send" {
  set_time_limit(5m)
  (close, vents) = (long_tags("V", 200), long_tags("D", 8_400))
  var board = Board()
  board.replace_piping(Piping {
    sections: ["wells", "tank"],
    sources: [piping.Source { section: "wells", required_closed: 1 }],
    valves: close.map(tag => piping.Valve { tag, from: "wells", to: "tank", normal: :open }),
    vents: vents.map(tag => piping.Vent { tag, section: "tank" }),
  })

  for number, open in vents.chunks(200) {
    var permit = Permit("work", Plan { work: ["tank"], close, open }, signed("pia"))
    for (step, name) in isolating_steps(permit.plan)[..400] { permit.sign_step(step, signed(name)) }
    board.add_permit("{number}", permit)
  }

  for number in 0..42 { board.sign_step("{number}", :cancel, signed("pia")) }
  listed = board.list("41").safe_to_restore
  expect listed.size == 8_600 and json.encode(listed).size < 5_000_000
  expect listed[..8_400].all(valve => valve.held is :open and valve.waits_for_count == 0)
  expect listed[8_400..].all(
    valve => valve.waits_for == vents[..200] and valve.waits_for_count == 8_400
  )
}

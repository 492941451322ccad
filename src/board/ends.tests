import random
import ../samples { person, separator_b, signed }

// A line of 3,000 valves from the wells, with two vents at its end.
fn long_line() -> Piping {
  sections: List<Section> = List.filled_by(3_001, i => "s{i}")
  valves = List.filled_by(3_000, i => {
    piping.Valve { tag: "V{i}", from: sections[i], to: sections[i + 1], normal: :open }
  })

  vents = List.filled_by(2, i => piping.Vent { tag: "D{i}", section: "s3000" })
  Piping { sections, sources: [piping.Source { section: "s0", required_closed: 1 }], valves, vents }
}

test "a shared vent keeps its old barriers until the other permit's are verified" {
  var board = board_with([("b", separator_b()), ("both", both_separators())])
  board.isolate("b")
  if each(false, true) {
    board.isolate("both")
    expect board.end("b") == ["V-301", "V-302"]
  } else {
    expect board.end("b") == []
    expect board.held_valve("V-301")?.waits_for == ["D-202"]
    board.submit("b again", separator_b())  // What isn't released can still be shared.
  }
}

test "a permit that never had its barriers leaves none behind" {
  var board = board_with([("b", separator_b()), ("both", both_separators())])
  expect board.end("b") == ["V-301", "V-302"]
}

test "a permit that has lost a barrier leaves its closed valves for its vent, and excuses nobody" {
  var board = board_with([("b", separator_b()), ("both", both_separators())])
  for id in ["b", "both"] { board.isolate(id) }
  _ = board.report("V-301")
  if each(false, true) { _ = board.report("V-302") }
  expect board.end("both") == []
  expect board.end("b").first() == "D-202"
  for tag in separator_b().close + both_separators().close {
    expect board.held_valve(tag)?.waits_for == ["D-202"]
  }
}

test "a transferred permit's closed valves wait for a vent that its successor doesn't keep open" {
  with_bleed = Plan { ..separator_b(), open: ["D-202", "D-203"] }
  var board = board_with([("b", with_bleed), ("both", both_separators())])
  for id in ["b", "both"] { board.isolate(id) }
  board.sign_step("b", :issue(person("dag")), signed("astrid"))
  _ = board.report("V-301")
  board.transfer(Transfer { from: "b", to: "both", reason: "Long repair" }, signed("astrid"))
  listed = board.list("b").safe_to_restore
  expect listed.map(valve => valve.tag) == ["D-203", "V-301", "V-302"]
  expect listed[1..].all(valve => valve.waits_for == ["D-203"])
}

// Ending a permit saves up to 200 holds in one change, so it fails if they can grow without limit.
test "no run of permits leaves more than 1,000 valves closed for one vent" (seed: u32) {
  set_time_limit(120s)
  var board = Board(), rng = random.new(seed)
  board.replace_piping(long_line())
  board.submit("waiting", Plan { work: ["s3000"], close: ["V0"], open: ["D0", "D1"] })
  var live = List<Text>()
  for number in 0..15 {
    close: List<Tag> = List.filled_by(150 + rng.below(51), i => "V{200 * number + i}")
    open: List<Tag> = if rng.below(2) == 0 { ["D0", "D1"] } else { ["D{rng.below(2)}"] }
    board.submit("{number}", Plan { work: ["s3000"], close, open })
    board.isolate("{number}") catch _ { expect number >= 5 }  // The first five always fit.
    live.push("{number}")
    while not live.is_empty() and rng.below(5) > 0 {
      board.sign_step(live.swap_remove(rng.below(live.size)), :cancel, signed("pia"))
      for vent in ["D0", "D1"] {
        expect board.holds.get(vent) is some(hold) and hold.waiting.size <= 1_000
      }
    }
  }
}

test "permits that all lose their barriers at once still have room to end, or to be repaired" {
  set_time_limit(120s)
  var board = Board()
  board.replace_piping(long_line())
  for number, count in [200, 200, 200, 200, 200, 5, 2] {
    close: List<Tag> = List.filled_by(count, i => if i == 0 { "V0" } else { "V{200 * number + i}" })
    board.submit("{number}", Plan { work: ["s3000"], close, open: ["D0"] })
  }

  // The first six close 1,000 different valves.
  for number in 0..6 { board.isolate("{number}") }
  expect board.isolate("6") fails Refusal.too_many_barriers(["D0"])
  for tag in board.plan("5").close {
    _ = board.report(tag)
    _ = board.clear_failure(tag)
  }

  for number in 0..5 { _ = board.end("{number}") }
  board.isolate("5")
  for id in ["5", "6"] { _ = board.end(id) }
  expect board.holds.get("D0")?.waiting.size == 1_000
}

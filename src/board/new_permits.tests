import ../samples { level_gauge, separator_a, separator_b, shuts_gauge }

test "an unsafe plan gets no permit, and holds nothing" {
  var board = board_with([])
  expect board.submit("a", Plan { ..separator_a(), open: [] }) fails Refusal.unsafe_plan(_)
  expect board.permit("a") is none and board.holds.size() == 0
}

test "permits share a valve that they want in the same position" {
  board = board_with([("a", separator_a()), ("b", separator_b())])
  expect board.relying_on("V-301") == ["a", "b"] and board.relying_on("V-101") == ["a"]
}

test "a permit can't close another's drain, or open another's barrier" {
  var board = board_with([("gauge", level_gauge())])
  expect board.submit("a", shuts_gauge()) fails Refusal.conflicts(_)
  expect board.conflicts(shuts_gauge()) is [valve]
    and valve.tag == "V-105"
    and valve.permits == ["gauge"]

  board = board_with([("a", shuts_gauge())])
  expect board.submit("gauge", level_gauge()) fails Refusal.conflicts(_)
  expect board.relying_on("V-101") == ["a"]
}

test "there's a limit on live permits" {
  var board = board_with([])
  plan = separator_b()
  for number in 0..max_live_permits { board.submit("{number}", plan) }
  expect board.submit("last", plan) fails Refusal.too_many_permits
}

test "no new permit can rely on a valve that an operator has been told to restore" {
  var board = board_with([("a", separator_a())])
  _ = board.end("a")
  expect board.submit("b", separator_b()) fails Refusal.conflicts(_)
  expect board.conflicts(separator_b()).map(valve => valve.tag) == ["V-301", "V-302"]
}

test "a plan is refused for its failed valves only if nothing else is wrong with it" {
  var board = board_with([("gauge", level_gauge())])
  for tag in ["V-302", "D-102", "V-101", "V-201"] { _ = board.report(tag) }
  expect board.submit("a", Plan { ..separator_a(), open: [] }) fails Refusal.unsafe_plan(_)
  expect board.submit("a", shuts_gauge()) fails Refusal.conflicts(_)
  expect board.submit("a", separator_a()) fails Refusal.valve_failed(["D-102", "V-101", "V-302"])
}

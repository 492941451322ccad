import ./samples { level_gauge, platform, separator_a, separator_b, signed }

fn board_with(plans: [(Str, Plan)]) -> Board {
  var board = Board()
  board.replace_piping(platform())
  for (id, plan) in plans { board.submit(id, plan) }
  board
}

fn Board.submit(edit self, id: Str, plan: Plan) {
  @add_permit(id, Permit("work", plan, signed("pia")))
}

test "an unsafe plan gets no permit, and holds nothing" {
  var board = board_with([])
  expect board.submit("a", Plan { ..separator_a(), open: [] }) fails Refusal.unsafe_plan(_)
  expect board.permit("a") is none and board.holds.size() == 0
}

test "permits share a valve that they want in the same position" {
  board = board_with([("a", separator_a()), ("b", separator_b())])
  expect board.relying_on("V-301") == ["a", "b"] and board.relying_on("V-101") == ["a"]
}

test "a permit can't close another's drain, or open another's barrier" {
  shuts_gauge = Plan { ..separator_a(), close: separator_a().close + ["V-105"] }
  var board = board_with([("gauge", level_gauge())])
  expect board.submit("a", shuts_gauge) fails Refusal.conflicts(_)
  expect board.conflicts(shuts_gauge)
    == [Conflict { tag: "V-105", held: :open, permits: ["gauge"] }]

  board = board_with([("a", shuts_gauge)])
  expect board.submit("gauge", level_gauge()) fails Refusal.conflicts(_)
  expect board.relying_on("V-101") == ["a"]
}

test "the piping can't change under a permit" {
  var board = board_with([("a", separator_a())])
  expect board.replace_piping(platform()) fails Refusal.piping_in_use
}

test "there's a limit on live permits" {
  var board = board_with([])
  plan = separator_b()
  for number in 0..max_live_permits { board.submit("{number}", plan) }
  expect board.submit("last", plan) fails Refusal.too_many_permits
}

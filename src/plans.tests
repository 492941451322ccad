import ./samples { level_gauge, platform, separator_a, separator_b }

fn problems_of(plan: Plan) -> Text { json.encode(plan.problems(platform())) }

fn kinds_of(plan: Plan) -> List<Text> {
  json.parse(problems_of(plan)).root().items().map(problem => problem.at("kind").text())
}

expect problems_of(each(separator_a(), separator_b(), level_gauge())) == "[]"

test "each closed valve of a tight plan is needed" {
  plan = separator_a()
  left_out = plan.close[each(0..7)]
  loose = Plan { ..plan, close: plan.close.filter(tag => tag != left_out) }
  expect kinds_of(loose).has("work_not_isolated")
}

test "a leak comes with its path" {
  plan = Plan { ..separator_b(), close: ["V-201", "V-202", "V-203", "V-301", "V-302"] }
  expect problems_of(plan)
    == `[{"kind":"work_not_isolated","names":["separator_b"],"example":`
      + `{"source":"export_line","valves":["V-204","V-203"],"closed":1,"required_closed":2}}]`
}

test "a planner can ask for more closed valves than a source does" {
  expect kinds_of(Plan { ..separator_b(), required_closed: 2 }) == []
  expect kinds_of(Plan { ..separator_a(), required_closed: 2 }) == ["work_not_isolated"]
}

test "a source can't be worked on" {
  expect kinds_of(Plan { ..separator_a(), work: ["separator_a", "wells"] })
    == ["work_not_isolated", "work_not_drained"]
}

test "nothing is opened under pressure" {
  stray = each("D-201", "V-202")
  expect Plan { ..separator_a(), open: ["D-102", stray] }.problems(platform())
      is [:opened_to_pressure(leak)]
    and leak.names == [stray]
}

test "the work needs an open vent, and every valve on the way to it kept open" {
  expect kinds_of(Plan { ..separator_a(), open: [] }) == ["work_not_drained"]
  expect kinds_of(Plan { ..separator_a(), open: ["D-101"] }) == ["work_not_drained"]
  expect kinds_of(Plan { ..level_gauge(), open: ["D-102"] }) == ["work_not_drained"]
}

test "names are known, and each valve is listed once" {
  plan = separator_a()
  expect kinds_of(Plan { ..plan, work: ["separator_c"] }) == ["unknown_sections"]
  expect kinds_of(Plan { ..plan, close: plan.close + ["V-999"] }) == ["unknown_tags"]
  expect kinds_of(Plan { ..plan, open: plan.open + ["D-999"] }) == ["unknown_tags"]
  expect kinds_of(Plan { ..plan, close: plan.close + [each("V-101", "D-102")] })
    == ["repeated_tags"]
}

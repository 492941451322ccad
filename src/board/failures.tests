import ../samples { level_gauge, person, separator_a, separator_b }

fn Board.signed_valves(self, id: Str) -> List<Tag> {
  permit = @permit(id) else panic("no such permit")
  permit.plan.tags().filter(tag => permit.settings.has(tag))
}

test "a failed vent loses its own signatures, and a failed barrier those of every vent too" {
  var board = board_with([("a", separator_a()), ("b", separator_b()), ("old", separator_a())])
  for id in ["a", "b", "old"] { board.isolate(id) }
  _ = board.end("old")
  expect board.report("D-102") == ["a"]
  expect board.signed_valves("a") == separator_a().close + ["D-101", "D-103"]
  expect board.report("V-101") == ["a"]
  expect board.signed_valves("a") == separator_a().close[1..]
  for id in ["b", "old"] { expect board.signed_valves(id) == board.plan(id).tags() }
}

test "a later report acts again, and a clear brings back no signature" {
  var board = board_with([("b", separator_b())])
  _ = board.report("V-201")
  expect board.isolate("b") fails Refusal.valve_failed(["V-201"])
  expect board.signed_valves("b") == ["V-201"]
  _ = board.report("V-201")
  expect board.clear_failure("V-201") == ["b"] and board.signed_valves("b") == []
  expect board.clear_failure("V-201") fails Refusal.not_failed
  board.isolate("b")
}

test "only those who are opening something behind a failed valve are called back, once each" {
  var board = board_with([("a", separator_a()), ("gauge", level_gauge()), ("b", separator_b())])
  for id in ["a", "gauge"] { board.isolate(id) }
  for tag in ["D-101", "D-102", "D-103", "V-105"] { _ = board.report(tag) }
  _ = board.take_valve("D-101", "a", person("tor"))
  _ = board.take_valve("D-102", "a", person("siv"))
  _ = board.take_valve("V-105", "gauge", person("tor"))
  _ = board.take_valve("V-202", "b", person("closer"))
  _ = board.end("b")
  _ = board.take_valve("V-201", none, person("restorer"))
  for tag in ["V-201", "V-301"] { _ = board.report(tag) }
  failures = board.failed_valves("", 100).items
  expect failures.map(failure => failure.call_back.join(" ")) == ["", "", "", "", "", "siv tor"]
}

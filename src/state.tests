// These tests break each rule in `State.rules` on purpose. The routes never do, so nothing else
// would notice if a rule were weakened or removed.
import ./permits { Permit }
import ./samples { isolating_steps, person, platform, separator_b, signed }

// Returns the name of the rule that refuses this edit, if any does.
fn broken_rule(before: State, make_edit: fn(edit State)) -> Text? {
  var after = copy before, tx = saved_state.fake_tx(person("ann").id, Moment.epoch())
  make_edit(edit after)
  saved_state.run_rules(before, after, edit tx)
  tx.broken_rule.map(failure => "{failure.text()}")
}

test "only an admin changes a role" {
  expect broken_rule(State {}, state => state.roles.put("ann", :area_authority))
    == "only an admin changes a role"
}

test "the log is only added to, in the caller's name" {
  rule = "the log is only added to, in the caller's name"
  entry = Entry { event: :submit("a"), signature: signed("ann") }
  var before = State {}
  before.log.put("1", entry)
  expect broken_rule(before, state => state.log.put("2", entry)) is none
  expect broken_rule(before, state => state.log.put("2", Entry {
    ..entry,
    signature: signed("bo"),
  })) == rule

  expect broken_rule(before, state => state.log.put("1", Entry { ..entry, event: :submit("b") }))
    == rule
  expect broken_rule(before, state => state.log.remove("1")) == rule
}

// The lead has accepted permit "b" in the shift that `broken_rule` makes its change in.
fn with_work_by(lead: Str) -> State {
  var state = State {}
  state.board.replace_piping(platform())
  state.board.add_permit("b", Permit("work", separator_b(), signed("pia")))
  for (step, name) in isolating_steps(separator_b()) {
    _ = state.board.take_step("b", step, signed(name))
  }

  _ = state.board.take_step("b", :issue(person(lead)), signed("astrid"))
  _ = state.board.take_step("b", :accept, signed(lead))
  state.roles.put(person("ann").id, :crew_lead)
  state
}

fn finish_as(edit state: State, name: Str) {
  _ = state.board.take_step("b", :finish, signed(name)) catch _ { panic("it's their permit") }
}

test "a permit is kept, and only its lead ends begun work" {
  rule = "a permit is kept, and only its lead ends begun work"
  expect broken_rule(with_work_by("ann"), state => finish_as(edit state, "ann")) is none
  expect broken_rule(with_work_by("dag"), state => finish_as(edit state, "dag")) == rule
  expect broken_rule(with_work_by("ann"), state => state.board = Board()) == rule
}

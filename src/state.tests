// These tests break each rule in `State.rules` on purpose. The routes never do, so nothing else
// would notice if a rule were weakened or removed.
import ./samples { person, signed }

// Returns the name of the rule that refuses this edit, if any does.
fn broken_rule(before: State, make_edit: fn(edit State)) -> Text? {
  var after = copy before, tx = saved_state.fake_tx(person("ann").id, Moment.epoch())
  make_edit(edit after)
  saved_state.run_rules(before, after, edit tx)
  tx.broken_rule.map(failure => "{failure.text()}")
}

test "only an admin changes a role" {
  expect broken_rule(State {}, state => state.roles.put("ann", :area_authority))
    == "only an admin changes a role"
}

test "the log is only added to, in the caller's name" {
  rule = "the log is only added to, in the caller's name"
  entry = Entry { event: :submit("a"), signature: signed("ann") }
  var before = State {}
  before.log.put("1", entry)
  expect broken_rule(before, state => state.log.put("2", entry)) is none
  expect broken_rule(before, state => state.log.put("2", Entry {
    ..entry,
    signature: signed("bo"),
  })) == rule

  expect broken_rule(before, state => state.log.put("1", Entry { ..entry, event: :submit("b") }))
    == rule
  expect broken_rule(before, state => state.log.remove("1")) == rule
}

// These tests break each rule in `State.rules` on purpose. The routes never do, so nothing else
// would notice if a rule were weakened or removed.
import ./permits { Permit, Sighting, Signature, Step }
import ./samples { isolating_steps, person, platform, separator_b, signed }

// Returns the name of the rule that refuses this edit, if any does.
fn broken_rule(before: State, make_edit: fn(edit State), caller: Str = "ann") -> Text? {
  var after = copy before, tx = saved_state.fake_tx(person(caller).id, Moment.epoch())
  make_edit(edit after)
  saved_state.run_rules(before, after, edit tx)
  tx.broken_rule.map(failure => "{failure.text()}")
}

test "only an admin changes a role" {
  expect broken_rule(State {}, state => state.roles.put("ann", :area_authority))
    == "only an admin changes a role"
}

test "the log is only added to, in the caller's name" {
  rule = "the log is only added to, in the caller's name"
  entry = Entry { event: :submit("a"), signature: signed("ann") }
  var before = State {}
  before.log.put("1", entry)
  expect broken_rule(before, state => state.log.put("2", entry)) is none
  expect broken_rule(before, state => state.log.put("2", Entry {
    ..entry,
    signature: signed("bo"),
  })) == rule

  expect broken_rule(before, state => state.log.put("1", Entry { ..entry, event: :submit("b") }))
    == rule
  expect broken_rule(before, state => state.log.remove("1")) == rule
}

fn submit(edit state: State, id: Str, planner: Str) {
  permit = Permit("work", separator_b(), signed(planner))
  state.board.add_permit(id, permit) catch _ { panic("the plan is sound") }
}

fn with_permit() -> State {
  var state = State {}
  state.board.replace_piping(platform())
  submit(edit state, "b", "pia")
  state
}

fn add_line(edit state: State, event: Event, signature: Signature) {
  state.log.insert("line {state.log.size()}", Entry { event, signature })
}

fn sign(edit state: State, step: Step, signature: Signature) {
  state.board.sign_step("b", step, signature) catch _ { panic("the steps are in order") }
}

fn sign_and_log(edit state: State, step: Step, signature: Signature) {
  sign(edit state, step, signature)
  add_line(edit state, :step("b", step), signature)
}

// Takes the valve, if the step sets one.
fn prepare(edit state: State, step: Step, name: Str) {
  if step is :set(seen) { _ = state.board.take_valve(seen.tag, "b", person(name)) }
}

// The lead has accepted permit "b" in the shift that `broken_rule` makes its change in.
fn with_work_by(lead: Str) -> State {
  var state = with_permit()
  for (step, name) in isolating_steps(separator_b()) {
    prepare(edit state, step, name)
    sign(edit state, step, signed(name))
  }

  sign(edit state, :issue(person(lead)), signed("astrid"))
  sign(edit state, :accept, signed(lead))
  state.roles.put(person("ann").id, :crew_lead)
  state
}

test "a permit is kept, and only its lead ends begun work" {
  rule = "a permit is kept, and only its lead ends begun work"
  expect broken_rule(with_work_by("ann"), state => sign(edit state, :finish, signed("ann"))) is none
  expect broken_rule(with_work_by("dag"), state => sign(edit state, :finish, signed("dag"))) == rule
  expect broken_rule(with_work_by("ann"), state => state.board = Board()) == rule
}

// Each signature in a permit's life after its plan's, with who gives it and in what role.
fn signatures() -> List<(Step, Text, Role)> {
  isolating_steps(separator_b()).map(((step, name)) => (step, name, Role.operator)) + [
    (:issue(person("dag")), "astrid", :area_authority),
    (:accept, "dag", :crew_lead),
    (:finish, "dag", :crew_lead),
  ]
}

const own_signatures = "people sign for themselves, in their own role"

test "each step is signed by the caller, at the time, and in the role that it's for" {
  var state = with_permit()
  for (step, name, needed) in signatures() {
    prepare(edit state, step, name)
    for role in Role.all {
      state.roles.put(person(name).id, role)
      expect broken_rule(state, after => sign_and_log(edit after, step, signed(name)), name)
        == if role == needed { none } else { some(own_signatures) }
    }

    for holder in [name[..], "ann"] { state.roles.put(person(holder).id, needed) }
    late = signed(name, Moment.epoch() + 1m)
    expect broken_rule(state, after => sign(edit after, step, late), name) == own_signatures
    expect broken_rule(state, after => sign(edit after, step, signed(name)), "ann") is some(broken)
      and (broken == own_signatures or step is :finish)

    sign(edit state, step, signed(name))
  }
}

test "only a planner submits a plan, and only they or the area authority cancel it" {
  var state = with_permit()
  role = each(Role.all)
  state.roles.put(person("ann").id, role)
  expect broken_rule(state, after => submit(edit after, "again", "ann"))
    == if role is :planner { none } else { some(own_signatures) }
  expect broken_rule(state, after => submit(edit after, "again", "pia")) == own_signatures
  expect broken_rule(state, after => sign(edit after, :cancel, signed("ann")))
    == if role is :planner | :area_authority { none } else { some(own_signatures) }
}

test "anyone who has a role stops work, in their own name" {
  var state = with_work_by("dag")
  stop = Step.stop("Gas")
  state.roles.put(person("ann").id, each(Role.all))
  expect broken_rule(state, after => sign(edit after, stop, signed("ann"))) is none
  for caller in ["ann", "bo"] {
    expect broken_rule(state, after => sign(edit after, stop, signed("bo")), caller)
      == own_signatures
  }
}

fn restore(edit state: State, entry: Entry?) {
  state.board.restore("D-202", :closed, person("ann")) catch _ { panic("the vent is released") }
  if entry is some(line) { state.log.put("1", line) }
}

test "a valve is held until an operator signs for restoring it" {
  rule = "a valve is held until an operator signs for restoring it"
  var state = with_permit()
  sign(edit state, :cancel, signed("pia"))
  _ = state.board.take_valve("D-202", none, person("ann"))
  seen = Sighting { tag: "D-202", position: :closed }
  entry = Entry { event: :restore(seen), signature: signed("ann") }
  for role in Role.all {
    state.roles.put(person("ann").id, role)
    expect broken_rule(state, after => restore(edit after, entry))
      == if role is :operator { none } else { some(rule) }
  }

  state.roles.put(person("ann").id, :operator)
  expect broken_rule(state, after => restore(edit after, none)) == rule
  for other in [Sighting { ..seen, tag: "V-201" }, Sighting { ..seen, position: :open }] {
    wrong = Entry { event: :restore(other), signature: signed("ann") }
    expect broken_rule(state, after => restore(edit after, wrong)) == rule
  }
}

const closes_v_201 = Move { position: :closed, permit: "b" }
const sets_v_201 = Step.set(Sighting { tag: "V-201", position: :closed })

// Ola has taken V-201 for permit "b".
fn with_take() -> State {
  var state = with_permit()
  for name in ["ola", "ann"] { state.roles.put(person(name).id, :operator) }
  prepare(edit state, sets_v_201, "ola")
  state
}

fn give_back(edit state: State) {
  _ = state.board.give_back("V-201", person("ola"), false) catch _ { panic("Ola has it") }
}

test "a move is recorded only by the operator who took the valve for it" {
  rule = "a move is recorded only by the operator who took the valve for it"
  state = with_take()
  expect broken_rule(state, after => sign_and_log(edit after, sets_v_201, signed("ola")), "ola")
    is none
  expect broken_rule(
    state,
    after => add_line(edit after, :step("b", sets_v_201), signed("ola")),
    "ola",
  ) == rule

  restored = Event.restore(Sighting { tag: "V-201", position: :closed })
  for (event, name) in [
    (Event.step("b", sets_v_201), "ann"),
    (:step("c", sets_v_201), "ola"),
    (restored, "ola"),
  ] {
    broken = broken_rule(state, after => {
      give_back(edit after)
      add_line(edit after, event, signed(name))
    }, name)

    expect broken == rule
  }
}

const lasting_takes = "a take lasts until its move or its return is signed for"

test "only the taker or the area authority gives a valve back, and signs for it" {
  var state = with_take()
  (name, role) = (each("ola", "ann"), each(Role.all))
  state.roles.put(person(name).id, role)
  expect broken_rule(state, after => give_back(edit after), name) == lasting_takes

  broken = broken_rule(state, after => {
    give_back(edit after)
    add_line(edit after, :give_back("V-201", closes_v_201), signed(name))
  }, name)

  is_allowed = role is :area_authority or (name == "ola" and role is :operator)
  expect broken == if is_allowed { none } else { some(lasting_takes) }
}

fn take_v_201(edit state: State, taker: Str) {
  _ = state.board.take_valve("V-201", "b", person(taker)) catch _ { panic("nobody has it") }
  add_line(edit state, :take_valve("V-201", closes_v_201), signed("ann"))
}

test "only an operator takes a valve, for themselves, and not from another" {
  var state = with_take()
  expect broken_rule(state, after => {
    give_back(edit after)
    take_v_201(edit after, "ann")
  }) == lasting_takes

  give_back(edit state)
  expect broken_rule(state, after => take_v_201(edit after, "ola")) == lasting_takes
  for role in Role.all {
    state.roles.put(person("ann").id, role)
    expect broken_rule(state, after => take_v_201(edit after, "ann"))
      == if role is :operator { none } else { some(lasting_takes) }
  }
}

fn report(edit state: State, name: Str) {
  failure = board.Failure { reason: "Leaking", reported: signed(name) }
  _ = state.board.report_failure("V-201", failure) catch _ { panic("it's in the drawing") }
}

fn clear(edit state: State, logged: Tag) {
  _ = state.board.clear_failure("V-201") catch _ { panic("it has failed") }
  add_line(edit state, :clear(logged, "Repaired", []), signed("ann"))
}

test "a failure is signed for, and only the area authority clears it" {
  rule = "a failure is signed for, and only the area authority clears it"
  var state = with_permit()
  expect broken_rule(state, after => report(edit after, "ann")) == rule
  role = each(Role.all)
  state.roles.put(person("ann").id, role)
  expect broken_rule(state, after => report(edit after, "ann")) is none
  expect broken_rule(state, after => report(edit after, "bo")) == rule

  report(edit state, "bo")
  expect broken_rule(state, after => clear(edit after, "V-202")) == rule
  expect broken_rule(state, after => clear(edit after, "V-201"))
    == if role is :area_authority { none } else { some(rule) }
}

// Dag's work on permit "b" is stopped, and "c" is isolated.
fn with_successor() -> State {
  var state = with_work_by("dag"), successor = Permit("work", separator_b(), signed("pia"))
  sign(edit state, :stop("Gas"), signed("dag"))
  for (step, name) in isolating_steps(separator_b()) { successor.sign_step(step, signed(name)) }
  state.board.add_permit("c", successor)
  state
}

fn transfer(edit state: State) {
  moved = permits.Transfer { from: "b", to: "c", reason: "Long repair" }
  state.board.transfer(moved, signed("ann")) catch _ { panic("it's stopped and covered") }
}

test "only the area authority transfers work, and only to a permit that's then live and stopped" {
  var state = with_successor()
  for role in Role.all {
    state.roles.put(person("ann").id, role)
    expect broken_rule(state, after => transfer(edit after))
      == if role is :area_authority { none } else { some(own_signatures) }
  }

  state.roles.put(person("ann").id, :area_authority)
  broken = broken_rule(state, after => {
    transfer(edit after)
    after.board.sign_step("c", :issue(person("dag")), signed("ann")) catch _ {
      panic("it's isolated")
    }
  })

  expect broken == "transferred work goes to a live permit that covers it"
}

import ./piping { Section }
import ./samples { isolating_steps, person, separator_b, signed }

fn new_permit() -> Permit { Permit("work", separator_b(), signed("pia")) }

// These are in consecutive shifts.
const day = Moment.epoch() + 12h
const night = day + 12h

fn isolated_permit() -> Permit {
  var permit = new_permit()
  for (step, name) in isolating_steps(permit.plan) { permit.sign_step(step, signed(name)) }
  permit
}

fn working_permit() -> Permit {
  var permit = isolated_permit()
  permit.sign_step(:issue(person("dag")), signed("astrid", day))
  permit.sign_step(:accept, signed("dag", day))
  permit
}

const first_valve = Sighting { tag: "V-201", position: :closed }

test "a valve is set, and then verified once by someone else" {
  var permit = new_permit()
  expect permit.sign_step(:verify(first_valve), signed("vera")) fails Refusal.not_set
  permit.sign_step(:set(first_valve), signed("ola"))
  expect permit.sign_step(:verify(first_valve), signed("ola")) fails Refusal.same_operator
  permit.sign_step(:verify(first_valve), signed("vera"))

  again = each(Step.set(first_valve), Step.verify(first_valve))
  expect permit.sign_step(again, signed("per")) fails Refusal.already_verified
}

test "a verifier who sets the valve again can't verify it" {
  var permit = new_permit()
  for name in ["ola", "vera"] { permit.sign_step(:set(first_valve), signed(name)) }
  expect permit.sign_step(:verify(first_valve), signed("vera")) fails Refusal.same_operator
}

test "a sighting has to match the plan" {
  var permit = new_permit()
  permit.sign_step(:set(first_valve), signed("ola"))
  (wrong, stray) =
    (Sighting { ..first_valve, position: :open }, Sighting { ..first_valve, tag: "V-101" })
  expect permit.sign_step(
    each(Step.set(wrong), Step.verify(wrong)),
    signed("vera"),
  ) fails Refusal.wrong_position
  expect permit.sign_step(:set(stray), signed("ola")) fails Refusal.not_in_plan
}

test "the vent stays shut until the last closed valve is verified" {
  var permit = new_permit()
  for index, (step, name) in isolating_steps(permit.plan) {
    expect permit.status(day) == :isolating
    if index < 2 * permit.plan.close.size {
      vent = Sighting { tag: "D-202", position: :open }
      expect permit.sign_step(:set(vent), signed("ola")) fails Refusal.barriers_first
    }

    permit.sign_step(step, signed(name))
  }

  expect permit.status(day) == :isolated
}

test "a permit isn't issued while any valve is unverified" {
  var permit = new_permit()
  for (step, name) in isolating_steps(permit.plan) {
    expect permit.sign_step(:issue(person("dag")), signed("astrid")) fails Refusal.not_isolated
    permit.sign_step(step, signed(name))
  }
}

test "work begins when the crew lead who is named accepts" {
  var permit = isolated_permit()
  expect permit.sign_step(:accept, signed("dag", day)) fails Refusal.not_issued
  permit.sign_step(:issue(person("dag")), signed("astrid", day))
  expect permit.status(day) == :issued
  expect permit.sign_step(:accept, signed("nora", day)) fails Refusal.other_crew
  permit.sign_step(:accept, signed("dag", day))
  expect permit.status(day) == :working
  expect permit.sign_step(:accept, signed("dag", day)) fails Refusal.already_accepted
}

test "each shift needs a fresh issue and a fresh acceptance, even from the same lead" {
  var permit = working_permit()
  (later, lead) = (each(night, day + 24h, day - 12h), each("dag", "nora"))
  expect permit.status(later) == :suspended
  expect permit.sign_step(:accept, signed(lead, later)) fails Refusal.not_issued
  permit.sign_step(:issue(person(lead)), signed("astrid", later))
  expect permit.status(later) == :issued
  permit.sign_step(:accept, signed(lead, later))
  expect permit.status(later) == :working
}

test "a handover within a shift stops the work until the new lead accepts" {
  var permit = working_permit()
  permit.sign_step(:issue(person("nora")), signed("astrid", day))
  expect permit.status(day) == :issued
  expect permit.sign_step(:accept, signed("dag", day)) fails Refusal.other_crew
}

test "only the lead who has accepted this shift's issue can finish" {
  var permit = working_permit()
  expect permit.sign_step(:finish, signed("nora", day)) fails Refusal.other_crew
  expect permit.sign_step(:finish, signed("dag", night)) fails Refusal.not_issued
  permit.sign_step(:issue(person("nora")), signed("astrid", night))
  expect permit.sign_step(:finish, signed("nora", night)) fails Refusal.not_accepted
  permit.sign_step(:accept, signed("nora", night))
  permit.sign_step(:finish, signed("nora", night))
  expect permit.status(night) == :finished
}

test "once work has begun, a permit can't be canceled, even between crews" {
  var permit = working_permit()
  expect permit.sign_step(:cancel, signed("pia", each(day, night))) fails Refusal.work_has_begun
  permit.sign_step(:issue(person("nora")), signed("astrid", night))
  expect permit.sign_step(:cancel, signed("pia", night)) fails Refusal.work_has_begun
}

test "a stop lasts across shifts, until the permit is issued and accepted again" {
  var permit = working_permit()
  permit.sign_step(:stop("Gas"), signed("ola", each(day, night)))
  expect permit.status(day) == :stopped and permit.status(night) == :stopped
  for step in [Step.accept, :finish] {
    expect permit.sign_step(step, signed("dag", day)) fails Refusal.not_issued
  }

  expect permit.sign_step(:cancel, signed("pia", day)) fails Refusal.work_has_begun
  permit.sign_step(:stop("Fire"), signed("pia", night))
  expect permit.stopped == Stop { signature: signed("pia", night), reason: "Fire" }
  permit.sign_step(:issue(person("dag")), signed("astrid", night))
  expect permit.status(night) == :issued
}

test "a canceled permit takes no more steps" (step: Step) {
  var permit = isolated_permit()
  permit.sign_step(:issue(person("dag")), signed("astrid", day))
  permit.sign_step(:cancel, signed("pia", day))
  expect permit.status(day) == :canceled
  expect permit.sign_step(step, signed("dag", day)) fails Refusal.ended
}

test "no change swaps a plan, forgets a verification or begun work, or edits an ended permit" {
  (before, dag) = (working_permit(), person("dag").id)
  finished = Permit { ..before, ended: signed("dag", day) }
  expect finished.may_follow(before, dag, day)
  expect not finished.may_follow(before, person("nora").id, day)
  expect not finished.may_follow(before, dag, night)
  expect not before.may_follow(finished, dag, day)

  other_plan = Plan { ..before.plan, work: ["separator_a"] }
  expect not Permit { ..before, plan: other_plan }.may_follow(before, dag, day)
  expect not isolated_permit().may_follow(before, dag, day)
  expect not new_permit().may_follow(isolated_permit(), dag, day)
}

test "only a failure undoes a verification, of that valve or of what's opened behind it" {
  (before, vera) = (working_permit(), person("vera").id)
  var after = copy before
  tag: Tag = each("V-201", "D-202")
  after.lose_valve(tag, Stop { signature: signed("vera", day), reason: "Leaking", tag })
  expect after.may_follow(before, vera, day, [tag])
  expect not after.may_follow(before, vera, day, [])
  expect after.may_follow(before, vera, day, ["V-202"]) == (tag == "D-202")
  expect after.may_follow(before, vera, day, ["D-202"]) == (tag == "D-202")
}

const to_c = Transfer { from: "b", to: "c", reason: "Long repair" }

test "a transfer needs every work section, and at least as many closed valves" {
  plan = Plan { ..separator_b(), work: ["separator_b", "b_inlet"], required_closed: 2 }
  var permit = Permit { ..working_permit(), plan }
  permit.sign_step(:stop("Gas"), signed("ola", day))
  (sections, required_closed) = (each(1, 2, 3), each(1, 2, 3))
  work: List<Section> = ["b_inlet", "separator_b", "b_outlet"]
  var successor = Permit {
    ..isolated_permit(),
    plan: Plan { ..plan, work: work[..sections], required_closed },
  }

  if sections >= 2 and required_closed >= 2 {
    permit.transfer(edit successor, to_c, signed("astrid", day))
  } else {
    expect permit.transfer(edit successor, to_c, signed("astrid", day)) fails Refusal.not_covered
  }
}

test "after a transfer, work has begun if it had on either permit" {
  (on_old, on_new) = (each(false, true), each(false, true))
  var permit = if on_old { working_permit() } else { isolated_permit() }
  var successor = if on_new { working_permit() } else { isolated_permit() }
  for step in [Step.issue(person("dag")), :stop("Gas")] {
    permit.sign_step(step, signed("astrid", day))
  }

  permit.transfer(edit successor, to_c, signed("astrid", day))
  expect permit.status(day) == :transferred and successor.status(day) == :stopped
  expect successor.has_work_begun == (on_old or on_new)
}

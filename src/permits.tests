import ./samples { isolating_steps, separator_b, signed }

fn new_permit() -> Permit { Permit("work", separator_b(), signed("pia")) }

const first_valve = Report { tag: "V-201", position: :closed }

test "a valve is set, and then verified once by someone else" {
  var permit = new_permit()
  expect permit.take_step(:verify(first_valve), signed("vera")) fails Refusal.not_set
  permit.take_step(:set(first_valve), signed("ola"))
  expect permit.take_step(:verify(first_valve), signed("ola")) fails Refusal.same_operator
  permit.take_step(:verify(first_valve), signed("vera"))

  again = each(Step.set(first_valve), Step.verify(first_valve))
  expect permit.take_step(again, signed("per")) fails Refusal.already_verified
}

test "a verifier who sets the valve again can't verify it" {
  var permit = new_permit()
  for name in ["ola", "vera"] { permit.take_step(:set(first_valve), signed(name)) }
  expect permit.take_step(:verify(first_valve), signed("vera")) fails Refusal.same_operator
}

test "a report has to match the plan" {
  var permit = new_permit()
  permit.take_step(:set(first_valve), signed("ola"))
  (wrong, stray) =
    (Report { ..first_valve, position: :open }, Report { ..first_valve, tag: "V-101" })
  expect permit.take_step(
    each(Step.set(wrong), Step.verify(wrong)),
    signed("vera"),
  ) fails Refusal.wrong_position
  expect permit.take_step(:set(stray), signed("ola")) fails Refusal.not_in_plan
}

test "the vent stays shut until the last closed valve is verified" {
  var permit = new_permit()
  for index, (step, name) in isolating_steps(permit.plan) {
    expect permit.status() == :isolating
    if index < 2 * permit.plan.close.size {
      vent = Report { tag: "D-202", position: :open }
      expect permit.take_step(:set(vent), signed("ola")) fails Refusal.barriers_first
    }

    permit.take_step(step, signed(name))
  }

  expect permit.status() == :isolated
}

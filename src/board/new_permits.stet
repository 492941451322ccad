// A sound plan gets a permit if it's in nobody's way, and its valves are held from then on.
part of board

pub const max_live_permits = 1_000

// The valves that a plan can't have. That includes a released one in either position, since an
// operator may be on the way to restore it.
pub fn Board.conflicts(self, plan: Plan) -> List<HeldValve> {
  claim result.is_empty() == @has_room_for(plan)

  plan.tags().filter_map(tag => {
    agrees = try @holds.read(tag, hold => hold.position == plan.position_of(tag))
    if agrees and @is_relied_on(tag) { return none }

    // Other writes wait for a submit, so this goes through what the valve waits for only once.
    valve = try @held_valve(tag)
    if agrees and not valve.is_released { none } else { valve }
  })
}

// Adds a permit, and holds its valves from this moment on.
pub fn Board.add_permit(edit self, id: Str, take permit: Permit) {
  require not permit.has_lost_barriers  // It's new, so no report has touched it.

  // Just the sound plans that are in nobody's way and list no failed valve get a permit, up to the
  // limit.
  claim succeeds
    == ((old @drawings).row(piping_key) is some(piping)
      and permit.plan.is_sound(piping)
      and (old self).has_room_for(permit.plan)
      and (old @permits).count_by(it => it.live, live_key) < 1_000
      and every tag in permit.plan.close + permit.plan.open { not (old self).has_failed(tag) })

  claim if succeeds { @permits.row(id) == permit }
  claim if (old self).is_valid() { @is_valid() and @may_follow(old self) }

  piping = @piping() else fail Refusal.no_piping
  problems = permit.plan.problems(piping)
  if not problems.is_empty() { fail Refusal.unsafe_plan(problems) }

  conflicts = @conflicts(permit.plan)
  if not conflicts.is_empty() { fail Refusal.conflicts(conflicts) }
  if @permits.count_by(it => it.live, live_key) >= max_live_permits {
    fail Refusal.too_many_permits
  }

  failed = @failed_in(permit.plan)
  if not failed.is_empty() { fail Refusal.valve_failed(failed) }

  proof plans.sound_plan_is_definite(permit.plan, piping)
  @hold(permit.plan, piping.normal_positions())
  prove @holds_for(permit.plan)
  @permits.insert(id, permit)
  proof if (old self).is_valid() { new_permit_keeps_releases(old self, self, id, old permit) }
}

// Holds those of the plan's valves that aren't held yet.
fn Board.hold(edit self, plan: Plan, normal_positions: Map<Tag, Position>) {
  claim @has_added_holds(old self, plan, plan.tags(), normal_positions)

  tags = plan.tags()
  for done, tag in tags {
    invariant @has_added_holds(old self, plan, tags[..done], normal_positions)

    if @holds.has(tag) { continue }
    normal = normal_positions.get(tag) else panic("a sound plan names only known valves")
    @holds.insert(tag, Hold { position: plan.position_of(tag), normal })
  }
}

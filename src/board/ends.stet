// Ending a permit. Its barriers, the valves that it closed, then have to wait for what it opened.
part of board

// Saves a permit that has just been finished, canceled or transferred.
fn Board.end_permit(edit self, id: Str, permit: Permit) {
  @permits.put(id, permit)
  @note_leftovers(id, permit.plan)

  // A permit that never had its barriers never let anything be opened, or shielded what was.
  if permit.has_ever_had_barriers() { @leave_barriers(permit.plan) }
}

// Keeps an ended permit's closed valves shut for as long as what it opened needs them. That's until
// it's restored, unless a live permit keeps it open behind verified barriers of its own.
fn Board.leave_barriers(edit self, plan: Plan) {
  claim @holds_the_same_way(old self)

  claim every tag: Tag {
    every opened: Tag {
      @waits_for(tag, opened)
        == ((old self).waits_for(tag, opened)
          or (plan.close.has(tag) and plan.open.has(opened) and not @is_shielded(opened)))
    }
  }

  claim if @drawings.row(piping_key) is some(piping) {
    every vent in piping.vents {
      if (old self).shuts_in(piping.valves, piping.sources, vent)
          or (plan.is_sound(piping) and plan.open.has(vent.tag) and not @is_shielded(vent.tag)) {
        @shuts_in(piping.valves, piping.sources, vent)
      }
    }
  }

  for done, tag in plan.open {
    invariant @holds_the_same_way(old self)
    invariant every opened in plan.open[..done] {
      @is_shielded(opened) or @holds.row(opened) is not none
    }

    invariant every other: Tag {
      every opened: Tag {
        @waits_for(other, opened)
          == ((old self).waits_for(other, opened)
            or (plan.close.has(other)
              and plan.open[..done].has(opened)
              and not @is_shielded(opened)))
      }
    }

    if @permits.count_by(it => it.shields, tag) > 0 { continue }
    is_held = @holds.update(tag, hold => hold.waiting.extend(plan.close))
    if not is_held { panic("a permit's valves are held until it ends") }
  }

  proof if @drawings.row(piping_key) is some(piping) {
    left_barriers_shut_in(old self, self, plan, piping)
  }
}

// The most valves in a hold's `waiting`. Ending a permit saves up to 200 holds in one change, and
// its reply goes through all that their valves wait for, so neither may grow without limit.
const max_barriers = 1_000

// A permit always has to be able to end, so this is checked before it first has its barriers. One
// report can then leave every live permit on a vent with no other to excuse it, so the last valve
// is verified only if there's room for all of theirs too.
fn Board.check_room_for_barriers(self, permit: Permit) {
  plan = permit.plan
  needed = if permit.has_barriers() { @barriers_alongside(plan).size } else { plan.close.size }
  crowded = plan.open.filter(tag => {
    @holds.read(tag, hold => hold.waiting.size + needed > max_barriers) == true
  })

  if not crowded.is_empty() { fail Refusal.too_many_barriers(crowded) }
}

// The plan's closed valves, and all that live permits may leave closed for anything that it opens.
fn Board.barriers_alongside(self, plan: Plan) -> Set<Tag> {
  var barriers = Set.of(plan.close)
  for id in Set.of(plan.open.flat_map(tag => @relying_on(tag))) {
    other = @permits.get(id) else panic("a permit is never dropped")
    if other.has_ever_had_barriers() { barriers.extend(other.plan.close) }
  }

  barriers
}

// A step on a permit, and what it does to the rest of the board.
part of board

pub fn Board.sign_step(edit self, id: Str, step: Step, take signature: Signature) {
  claim @permits.differs_only_at(old @permits, id)
  claim @holds_the_same_way(old self)
  claim if succeeds {
    (old @permits).row(id) is some(before)
      and @permits.row(id) is some(after)
      and after.has_signed(before, step, signature)
  } else {
    identical(self, old self)
  }

  claim if step is :stop(_) { @needs_the_same_valves(old self) }

  claim @lists_releases(old self, id)
  claim if (old self).is_valid() { @is_valid() and @may_follow(old self) }

  var permit = @permits.get(id) else fail Refusal.no_such_permit
  verifies_barrier = step is :verify(_) and not permit.has_ever_had_barriers()
  permit.sign_step(step, signature) catch refusal { fail Refusal.step(refusal) }
  if verifies_barrier { @check_room_for_barriers(permit) }
  if step is :verify(seen) and @failures.has(seen.tag) { fail Refusal.valve_failed([seen.tag]) }

  if step is :set(seen) {
    @finish_take(seen.tag, signature.by, Move { position: seen.position, permit: id })
  }

  if permit.is_live() { @permits.put(id, permit) } else { @end_permit(id, permit) }
}

// An operator takes a valve before going to move it, and so hears any refusal in time. Nobody else
// can restore it meanwhile, so it stays held, and so do the valves that keep pressure from it.
part of board

// Setting a valve for a permit, or with no permit, restoring it.
pub data Move { position: Position, permit: Text? }

pub data Take { by: Person, move: Move }

pub fn Board.take_of(self, tag: Tag) -> Take? { @takes.get(tag) }

// Takes a valve to set for a permit, or with no permit, to restore. Returns the move to make.
pub fn Board.take_valve(edit self, tag: Tag, permit: Text?, take operator: Person) -> Move {
  claim if succeeds {
    result.permit == permit and @takes.row(tag) == Take { by: operator, move: result }
  }

  claim if (old self).is_valid() { @is_valid() and @may_follow(old self) }

  position = match permit {
    some(id) => @position_to_set(id, tag)
    none => @position_to_restore(tag)
  }

  if @takes.has(tag) {
    fail Refusal.valve_taken(@held_valve(tag) else panic("a taken valve is held"))
  }

  move = Move { position, permit }
  @takes.insert(tag, Take { by: operator, move })
  move
}

fn Board.position_to_set(self, id: Str, tag: Tag) -> Position {
  permit = @permits.get(id) else fail Refusal.no_such_permit
  position = permit.plan.position_of(tag)
  permit.check_set(Sighting { tag, position }) catch refusal { fail Refusal.step(refusal) }
  position
}

// Ends a take as its move is recorded.
fn Board.finish_take(edit self, tag: Tag, operator: Person, move: Move) {
  taken = @takes.get(tag) else fail Refusal.not_taken
  if taken.by.id != operator.id or taken.move != move { fail Refusal.not_taken }
  @takes.remove(tag)
}

// Ends a take with no move recorded, and returns the move that it was for.
pub fn Board.give_back(edit self, tag: Tag, by: Person, may_end_any_take: Bool) -> Move {
  claim if (old self).is_valid() { @is_valid() and @may_follow(old self) }

  taken = @takes.get(tag) else fail Refusal.not_taken
  if taken.by.id != by.id and not may_end_any_take { fail Refusal.not_taken }
  @takes.remove(tag)
  taken.move
}

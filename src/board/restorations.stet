// The list of valves that an ended permit leaves to be restored, and the restoring of each.
part of board

// `safe_to_restore` is in the order to do it.
pub data Restoration is Json { safe_to_restore: List<HeldValve>, still_held: List<HeldValve> }

// An end can release valves of other permits, which waited for its vents. Once those vents are
// restored, nothing else ties such a valve to the permit. So this has the last permit to end that
// needed the valve, and the valve's place on that permit's list.
pub data Leftover { permit: Text, place: Size }

data LeftoverIndexes { permit: store.Index<Text> }

LeftoverIndexes is store.Indexes<Tag, Leftover> {
  fn add_keys(edit self, _tag: Tag, leftover: Leftover) { @permit.add(leftover.permit) }
}

// What can be restored of a permit's valves now, along with whatever they wait for, and whatever
// waits for them. Long after a permit has ended, another may have held its valves the other way, so
// this goes by how they're held and not by the plan.
pub fn Board.restoration(self, id: Str) -> Restoration? {
  claim (result is none) == (@permits.row(id) is none)

  // A valve is never listed as safe to restore while any live permit relies on it, and the operator
  // is told the position that `restore` will ask for.
  claim if result is some(list) {
    every valve in list.safe_to_restore {
      @has_released(valve.tag) and valve.normal == @holds.row(valve.tag)?.normal
    }
  }

  // No released valve is left out that's on the permit's list, or waits for one of its plan's.
  claim if result is some(list) and @permits.row(id) is some(permit) {
    every tag: Tag {
      if @lists(id, tag) or (@has_released(tag) and @waits_for_any(tag, permit.plan.tags())) {
        any valve in list.safe_to_restore { valve.tag == tag }
      }
    }
  }

  // An operator moves a valve before recording it, so the order of this list is all that stops them
  // from letting pressure in behind an open vent.
  claim if result is some(list) and @is_valid() { @is_safe_order(list.safe_to_restore) }

  planned = try @permits.read(id, permit => permit.plan.tags())
  listed = @with_leftovers(id, planned)
  tags = @with_awaited(listed)
  valves = @held_among(tags)
  safe_to_restore = valves.filter(valve => valve.is_released)

  proof if @is_valid() { list_is_in_safe_order(self, listed, tags, safe_to_restore) }

  Restoration { safe_to_restore, still_held: valves.filter(valve => not valve.is_released) }
}

// The permit's own valves, and the released ones that wait for them, or did when it ended.
fn Board.with_leftovers(self, id: Str, planned: [Tag]) -> List<Tag> {
  claim every tag: Tag {
    result.has(tag)
      == (planned.has(tag)
        or (@is_unneeded(tag)
          and (@leftovers.row(tag)?.permit == id or @waits_for_any(tag, planned))))
  }

  waiting = Set.of(@leftovers_of(id) + @waiting_for(planned))
  planned + waiting.keys().filter(tag => not planned.has(tag) and not @is_needed(tag))
}

// These valves, and whatever those that are released wait for.
fn Board.with_awaited(self, listed: [Tag]) -> List<Tag> {
  claim every tag: Tag {
    result.has(tag) == (listed.has(tag) or @is_awaited(tag, listed))
  }

  var tags = Set.of(listed)
  for done, tag in listed {
    invariant every other: Tag {
      tags.has(other) == (listed.has(other) or @is_awaited(other, listed[..done]))
    }

    if not @is_needed(tag) { tags.extend(@awaited_by(tag)) }
  }

  tags.keys()
}

// Those of the valves that are held, with the open ones first.
fn Board.held_among(self, tags: [Tag]) -> List<HeldValve> {
  claim every valve in result {
    tags.has(valve.tag)
      and valve.is_released == @has_released(valve.tag)
      and valve.normal == @holds.row(valve.tag)?.normal
  }

  claim every tag in tags {
    @holds.row(tag) is none or any valve in result { valve.tag == tag }
  }

  claim @lists_open_first(result)

  tags.filter_map(tag => @held_valve(tag)).sorted_by(valve => valve.held is :closed)
}

// Finding out which valves are released can take too long for a write. So this notes them all, and
// if another permit still needs one, its end takes the valve over.
fn Board.note_leftovers(edit self, id: Str, plan: Plan) {
  claim every tag: Tag {
    plan.close.has(tag)
      or if @waits_for_any(tag, plan.tags()) {
        @leftovers.row(tag)?.permit == id
      } else {
        @leftovers.row(tag) == (old @leftovers).row(tag)
      }
  }

  waiting = @waiting_for(plan.tags()).filter(tag => not plan.close.has(tag))
  for place, tag in waiting {
    invariant every other: Tag {
      if waiting[..place].has(other) {
        @leftovers.row(other)?.permit == id
      } else {
        @leftovers.row(other) == (old @leftovers).row(other)
      }
    }

    @leftovers.put(tag, Leftover { permit: id, place })
  }

  for tag in plan.close { @leftovers.remove(tag) }
}

fn Board.leftovers_of(self, id: Str) -> List<Tag> {
  claim every tag: Tag { result.has(tag) == (@leftovers.row(tag)?.permit == id) }

  noted = @leftovers.all_with_key(it => it.permit, id).to_list()
  noted.sorted_by(((_, leftover)) => leftover.place).map(((tag, _)) => tag)
}

// Records that a valve is back in its normal position, which frees it for any plan.
pub fn Board.restore(edit self, tag: Tag, position: Position, operator: Person) {
  // A valve is restored just if no live permit relies on it, it waits for nothing, and
  // this operator has taken it for that.
  claim succeeds
    == ((old @holds).row(tag)?.normal == position
      and (old self).is_restorable(tag)
      and (old @takes).row(tag) is some(taken)
      and taken.by.id == operator.id
      and taken.move == Move { position, permit: none })
  claim if succeeds { @holds.row(tag) is none }
  claim @holds.differs_only_at(old @holds, tag)
  claim if (old self).is_valid() { @is_valid() and @may_follow(old self) }

  if position != @position_to_restore(tag) { fail Refusal.not_normal }
  @finish_take(tag, operator, Move { position, permit: none })
  @holds.remove(tag)
  @leftovers.remove(tag)
}

fn Board.position_to_restore(self, tag: Tag) -> Position {
  valve = @held_valve(tag) else fail Refusal.not_held
  if @is_relied_on(tag) or valve.waits_for_count > 0 { fail Refusal.still_needed(valve) }
  valve.normal
}

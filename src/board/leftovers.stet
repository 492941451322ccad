// An end can release valves that other permits left closed for its vents. Once those vents are
// restored, nothing else ties such a valve to the permit, so it's noted for that permit's list.
part of board

// The last permit to end that needed the valve, and the valve's place on that permit's list.
pub data Leftover { permit: Text, place: Size }

data LeftoverIndexes { permit: store.Index<Text> }

LeftoverIndexes is store.Indexes<Tag, Leftover> {
  fn add_keys(edit self, _tag: Tag, leftover: Leftover) { @permit.add(leftover.permit) }
}

// Finding out which valves are released can take too long for a write. So this notes them all, and
// if another permit still needs one, its end takes the valve over.
fn Board.note_leftovers(edit self, id: Str, plan: Plan) {
  claim every tag: Tag {
    plan.close.has(tag)
      or if @is_barrier_for_any(tag, plan.open) {
        @leftovers.row(tag)?.permit == id
      } else {
        @leftovers.row(tag) == (old @leftovers).row(tag)
      }
  }

  barriers = @left_closed_for(plan.open).filter(tag => not plan.close.has(tag))
  for place, tag in barriers {
    invariant every other: Tag {
      if barriers[..place].has(other) {
        @leftovers.row(other)?.permit == id
      } else {
        @leftovers.row(other) == (old @leftovers).row(other)
      }
    }

    @leftovers.put(tag, Leftover { permit: id, place })
  }

  for tag in plan.close { @leftovers.remove(tag) }
}

fn Board.leftovers_of(self, id: Str) -> List<Tag> {
  claim every tag: Tag { result.has(tag) == (@leftovers.row(tag)?.permit == id) }

  noted = @leftovers.all_with_key(it => it.permit, id).to_list()
  noted.sorted_by(((_, leftover)) => leftover.place).map(((tag, _)) => tag)
}

// The valves that ended permits have left closed for any of these.
fn Board.left_closed_for(self, tags: [Tag]) -> List<Tag> {
  claim every tag: Tag { result.has(tag) == @is_barrier_for_any(tag, tags) }

  var barriers = Set<Tag>()
  for done, tag in tags {
    invariant every other: Tag {
      barriers.has(other) == @is_barrier_for_any(other, tags[..done])
    }

    if @holds.get(tag) is some(hold) { barriers.add_all(hold.behind) }
  }

  barriers.keys()
}

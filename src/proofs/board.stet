// Why each change to the board keeps its rules.
part of board

proof fn new_permit_keeps_releases(before: Board, after: Board, id: Text, permit: Permit) {
  require before.holds_barriers(), before.has_room_for(permit.plan)
  require after.permits.differs_only_at(before.permits, id), after.permits.row(id) == permit
  require every tag: Tag {
    every opened: Tag {
      after.is_barrier_for(tag, opened) == before.is_barrier_for(tag, opened)
    }
  }

  claim after.keeps_releases(before)

  // What a released valve waits for is released too, so the new plan doesn't list that either.
  prove every tag: Tag {
    every opened: Tag {
      if before.has_released(tag) and before.is_barrier_for(tag, opened) {
        before.has_released(opened)
      }
    }
  }
}

spec fn Board.holds_the_same_way(self, before: Board) -> Bool {
  every tag: Tag {
    @holds.row(tag)?.position == before.holds.row(tag)?.position
      and @holds.row(tag)?.normal == before.holds.row(tag)?.normal
  }
}

spec fn Board.has_added_holds(
  self,
  before: Board,
  plan: Plan,
  tags: [Tag],
  normal_positions: Map<Tag, Position>,
) -> Bool {
  every tag: Tag {
    if before.holds.row(tag) is none and tags.has(tag) {
      @holds.row(tag) is some(hold)
        and hold.position == plan.position_of(tag)
        and hold.normal == normal_positions.get(tag)
        and hold.behind.is_empty()
    } else {
      identical(@holds.row(tag), before.holds.row(tag))
    }
  }
}

spec fn Board.is_awaited(self, opened: Tag, tags: [Tag]) -> Bool {
  any tag in tags { @is_unneeded(tag) and @is_barrier_for(tag, opened) }
}

spec fn Board.lists_open_first(self, valves: [HeldValve]) -> Bool {
  (every valve in valves { @holds.row(valve.tag)?.position == valve.held })
    and every i in 0..valves.size {
      every j in 0..i { valves[j].held is :open or valves[i].held is :closed }
    }
}

proof fn list_is_in_safe_order(board: Board, listed: [Tag], tags: [Tag], valves: [HeldValve]) {
  require board.holds_barriers(), board.lists_open_first(valves)
  require every tag: Tag {
    tags.has(tag) == (listed.has(tag) or board.is_awaited(tag, listed))
  }

  require every valve in valves { tags.has(valve.tag) and board.has_released(valve.tag) }
  require every tag in tags {
    if board.has_released(tag) {
      any valve in valves { valve.tag == tag }
    }
  }

  claim board.is_safe_order(valves)

  // Only a closed valve waits, so it's in `listed`. What it waits for is then in `tags`,
  // released and open, which puts it earlier.
  prove every i in 0..valves.size {
    every opened: Tag {
      if board.is_barrier_for(valves[i].tag, opened) {
        any j in 0..i { valves[j].tag == opened }
      }
    }
  }
}

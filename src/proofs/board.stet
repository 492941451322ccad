// Why each change to the board keeps its rules.
part of board

// What a released valve waits for is released too, so a plan that has room lists neither.
proof fn new_permit_keeps_releases(before: Board, after: Board, id: Text, permit: Permit) {
  require before.holds_barriers(), before.has_room_for(permit.plan)
  require after.permits.differs_only_at(before.permits, id), after.permits.row(id) == permit
  require every tag: Tag {
    every opened: Tag {
      after.is_barrier_for(tag, opened) == before.is_barrier_for(tag, opened)
    }
  }

  claim after.keeps_releases(before)

  prove every tag: Tag {
    if before.has_released(tag) { after.is_free(tag) }
  }

  prove every tag: Tag {
    every opened: Tag {
      if before.has_released(tag) and before.is_barrier_for(tag, opened) {
        before.has_released(opened)
      }
    }
  }
}

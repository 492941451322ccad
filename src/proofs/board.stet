// Why each change to the board keeps its rules.
part of board

proof fn new_permit_keeps_releases(before: Board, after: Board, id: Text, permit: Permit) {
  require before.holds_barriers(), before.has_room_for(permit.plan)
  require after.permits.differs_only_at(before.permits, id), after.permits.row(id) == permit
  require every tag: Tag {
    every opened: Tag {
      after.waits_for(tag, opened) == before.waits_for(tag, opened)
    }
  }

  claim after.keeps_releases(before)

  // What a released valve waits for is released too, so the new plan doesn't list that either.
  prove every tag: Tag {
    every opened: Tag {
      if before.has_released(tag) and before.waits_for(tag, opened) { before.has_released(opened) }
    }
  }
}

spec fn Board.holds_the_same_way(self, before: Board) -> Bool {
  every tag: Tag {
    @holds.row(tag)?.position == before.holds.row(tag)?.position
      and @holds.row(tag)?.normal == before.holds.row(tag)?.normal
  }
}

spec fn Board.has_added_holds(
  self,
  before: Board,
  plan: Plan,
  tags: [Tag],
  normal_positions: Map<Tag, Position>,
) -> Bool {
  every tag: Tag {
    if before.holds.row(tag) is none and tags.has(tag) {
      @holds.row(tag) is some(hold)
        and hold.position == plan.position_of(tag)
        and hold.normal == normal_positions.get(tag)
        and hold.waiting.is_empty()
    } else {
      identical(@holds.row(tag), before.holds.row(tag))
    }
  }
}

spec fn Board.is_awaited(self, opened: Tag, tags: [Tag]) -> Bool {
  any tag in tags { @is_unneeded(tag) and @waits_for(tag, opened) }
}

spec fn Board.lists_open_first(self, valves: [HeldValve]) -> Bool {
  (every valve in valves { @holds.row(valve.tag)?.position == valve.held })
    and every i in 0..valves.size {
      every j in 0..i { valves[j].held is :open or valves[i].held is :closed }
    }
}

proof fn list_is_in_safe_order(board: Board, listed: [Tag], tags: [Tag], valves: [HeldValve]) {
  require board.holds_barriers(), board.lists_open_first(valves)
  require every tag: Tag {
    tags.has(tag) == (listed.has(tag) or board.is_awaited(tag, listed))
  }

  require every valve in valves { tags.has(valve.tag) and board.has_released(valve.tag) }
  require every tag in tags {
    if board.has_released(tag) {
      any valve in valves { valve.tag == tag }
    }
  }

  claim board.is_safe_order(valves)

  // Only a closed valve waits, so it's in `listed`. What it waits for is then in `tags`,
  // released and open, which puts it earlier.
  prove every i in 0..valves.size {
    every opened: Tag {
      if board.waits_for(valves[i].tag, opened) {
        any j in 0..i { valves[j].tag == opened }
      }
    }
  }
}

proof fn shut_in_by(board: Board, network: Network, closed: [Tag], vent: Vent) {
  require board.holds.row(vent.tag) is not none
  require every tag: Tag { closed.has(tag) == board.waits_for(tag, vent.tag) }

  claim board.shuts_in(network.valves, network.sources, vent)
    == not falls_short(network.valves, closed, network.sources_within(1, 1), vent.section, 1)

  prove every walk: Walk {
    (crossed(walk.path, closed) >= 1)
      == any valve in walk.path { board.waits_for(valve.tag, vent.tag) }
  }
}

proof fn new_drawing_keeps_rules(before: Board, after: Board, piping: Piping) {
  require before.is_valid(), piping.is_flawless(), before.has_room_for_drawing(piping)
  require identical(after, Board { ..before, drawings: after.drawings })
  require after.drawings.row(piping_key) == piping

  claim after.is_valid() and after.may_follow(before)

  tags_are_unique(piping)
}

proof fn left_barriers_shut_in(before: Board, after: Board, plan: Plan, piping: Piping) {
  require after.holds_the_same_way(before)
  require every tag: Tag {
    every opened: Tag {
      after.waits_for(tag, opened) or not before.waits_for(tag, opened)
    }
  }

  claim every vent in piping.vents {
    if before.shuts_in(piping.valves, piping.sources, vent) {
      after.shuts_in(piping.valves, piping.sources, vent)
    }
  }

  claim every vent in piping.vents {
    if plan.is_sound(piping)
        and plan.open.has(vent.tag)
        and after.holds.row(vent.tag) is not none
        and every tag in plan.close { after.waits_for(tag, vent.tag) } {
      after.shuts_in(piping.valves, piping.sources, vent)
    }
  } by {
    if after.holds.row(vent.tag) is some(left) {
      sound_plan_cuts_off(plan, piping, left.waiting, vent)
    }
  }
}

proof fn sound_plan_cuts_off(plan: Plan, piping: Piping, closed: Set<Tag>, vent: Vent) {
  require plan.is_sound(piping), piping.vents.has(vent), plan.open.has(vent.tag)
  require every tag in plan.close { closed.has(tag) }

  claim is_cut_off(piping.valves, closed, piping.sources, vent.section)
}

// What has to be true of the board, in terms of its rows and not their indexes. None of this runs.
part of board

spec fn relies_on(permit: Permit, tag: Tag) -> Bool {
  permit.is_live() and (permit.plan.close.has(tag) or permit.plan.open.has(tag))
}

// The permit keeps it open, behind closed valves that have all been verified.
spec fn shields(permit: Permit, opened: Tag) -> Bool {
  permit.is_live() and permit.has_barriers() and permit.plan.open.has(opened)
}

spec fn Board.is_shielded(self, opened: Tag) -> Bool {
  any id: Text { @permits.row(id) is some(permit) and shields(permit, opened) }
}

// No live permit lists this valve.
spec fn Board.is_free(self, tag: Tag) -> Bool {
  every id: Text {
    if @permits.row(id) is some(permit) { not relies_on(permit, tag) }
  }
}

// The valve has to stay closed until `opened` is restored.
spec fn Board.waits_for(self, tag: Tag, opened: Tag) -> Bool {
  @holds.row(opened) is some(hold) and hold.waiting.has(tag)
}

spec fn Board.waits_for_any(self, tag: Tag, tags: [Tag]) -> Bool {
  any opened in tags { @waits_for(tag, opened) }
}

// No live permit needs the valve, either for itself or to keep pressure from what it keeps open.
spec fn Board.is_unneeded(self, tag: Tag) -> Bool {
  @is_free(tag) and every opened: Tag {
    if @waits_for(tag, opened) { @is_free(opened) }
  }
}

// Nothing that's still open needs it closed, so it can be restored at once.
spec fn Board.is_restorable(self, tag: Tag) -> Bool {
  @is_free(tag) and every opened: Tag { not @waits_for(tag, opened) }
}

// An operator may be on the way to restore it.
spec fn Board.has_released(self, tag: Tag) -> Bool {
  @holds.row(tag) is not none and @is_unneeded(tag)
}

// The valve is released, and this permit's restoration has to show it.
spec fn Board.lists(self, id: Str, tag: Tag) -> Bool {
  @has_released(tag)
    and @permits.row(id) is some(permit)
    and (permit.plan.tags().has(tag) or @leftovers.row(tag)?.permit == id)
}

// Whatever has been released since then is on this permit's list, whoever closed it. `keeps_lists`
// keeps it there, and `restoration` shows it.
spec fn Board.lists_releases(self, before: Board, id: Str) -> Bool {
  every tag: Tag {
    if @has_released(tag) and not before.has_released(tag) { @lists(id, tag) }
  }
}

// Each of these valves comes after all that it waits for.
spec fn Board.is_safe_order(self, valves: [HeldValve]) -> Bool {
  every i in 0..valves.size {
    every opened: Tag {
      if @waits_for(valves[i].tag, opened) {
        any j in 0..i { valves[j].tag == opened }
      }
    }
  }
}

// Each of the plan's valves is in production, or is held as the plan demands and isn't released.
spec fn Board.has_room_for(self, plan: Plan) -> Bool {
  every tag in plan.close + plan.open {
    if @holds.row(tag) is some(hold) { plan.demands(tag, hold.position) and not @has_released(tag) }
  }
}

spec fn Board.holds_for(self, plan: Plan) -> Bool {
  (every tag in plan.close { @holds.row(tag)?.position == :closed })
    and every tag in plan.open { @holds.row(tag)?.position == :open }
}

// src/state.stet has every change prove that it keeps this true.
pub spec fn Board.is_valid(self) -> Bool {
  @has_no_flaws()
    and @protects_live_permits()
    and @holds_barriers()
    and @knows_normals()
    and @allows_takes()
    and @distrusts_failures()
}

spec fn Board.has_failed(self, tag: Tag) -> Bool { @failures.row(tag) is not none }

// A failed valve isn't verified on any live permit that lists it.
spec fn Board.distrusts_failures(self) -> Bool {
  every id: Text {
    every tag: Tag {
      if @permits.row(id) is some(permit) and relies_on(permit, tag) and @has_failed(tag) {
        permit.settings.get(tag)?.verified is none
      }
    }
  }
}

// No live permit that lists the valve has a signature for it, or an issue.
spec fn Board.is_unsigned(self, tag: Tag) -> Bool {
  every id: Text {
    if @permits.row(id) is some(permit) and relies_on(permit, tag) {
      permit.settings.get(tag) is none and permit.issue is none
    }
  }
}

// These permits have lost the valve, and the others are as they were.
spec fn Board.has_withdrawn(self, before: Board, ids: [Text], tag: Tag, stop: Stop) -> Bool {
  every id: Text {
    if ids.has(id) {
      before.permits.row(id) is some(earlier)
        and @permits.row(id) is some(permit)
        and permit.has_lost(earlier, tag, stop)
    } else {
      identical(@permits.row(id), before.permits.row(id))
    }
  }
}

// The same valves are held, taken and released, and each waits for what it did.
spec fn Board.needs_the_same_valves(self, before: Board) -> Bool {
  identical(@holds, before.holds)
    and identical(@takes, before.takes)
    and every tag: Tag { @is_free(tag) == before.is_free(tag) }
}

// A taken valve is held. It's either to be set the way that it's held, or can be restored at once.
spec fn Board.allows_takes(self) -> Bool {
  every tag: Tag {
    if @takes.row(tag) is some(taken) {
      @holds.row(tag) is some(hold) and match taken.move.permit {
        some(_) => taken.move.position == hold.position
        none => taken.move.position == hold.normal and @is_restorable(tag)
      }
    }
  }
}

// An operator may be on the way to open it.
spec fn Board.is_taken_to_open(self, tag: Tag) -> Bool { @takes.row(tag)?.move.position == :open }

spec fn Board.is_opening_for_permit(self, tag: Tag) -> Bool {
  @is_taken_to_open(tag) and @takes.row(tag)?.move.permit is not none
}

// A valve is restored to its position in the drawing, and a vent is restored by closing it.
spec fn Board.knows_normals(self) -> Bool {
  if @drawings.row(piping_key) is some(piping) {
    (every valve in piping.valves { @restores_to(valve.tag, valve.normal) })
      and every vent in piping.vents { @restores_to(vent.tag, :closed) }
  } else {
    every tag: Tag { @holds.row(tag) is none }
  }
}

spec fn Board.restores_to(self, tag: Tag, position: Position) -> Bool {
  if @holds.row(tag) is some(hold) { hold.normal == position }
}

spec fn Board.holds_barriers(self) -> Bool {
  every tag: Tag {
    every opened: Tag {
      if @waits_for(tag, opened) {
        @holds.row(tag)?.position == :closed and @holds.row(opened)?.position == :open
      }
    }
  }
}

spec fn Board.has_no_flaws(self) -> Bool {
  if @drawings.row(piping_key) is some(piping) { piping.is_flawless() }
}

// Each live permit's plan is sound on the piping as it is now, and all of its valves are held as it
// demands.
spec fn Board.protects_live_permits(self) -> Bool {
  every id: Text {
    if @permits.row(id) is some(permit) and permit.is_live() {
      @drawings.row(piping_key) is some(piping)
        and permit.plan.is_sound(piping)
        and @holds_for(permit.plan)
    }
  }
}

// No two live permits demand opposite positions of one valve.
pub proof fn permits_agree(board: Board, first: Text, second: Text) {
  require board.is_valid()

  claim if board.permits.row(first) is some(a) and board.permits.row(second) is some(b) {
    not (a.is_live() and b.is_live() and any tag in a.plan.close { b.plan.open.has(tag) })
  }
}

// Whenever an operator makes the move that they have a valve for, no live permit needs it
// otherwise.
pub proof fn no_move_undoes_a_permit(board: Board, tag: Tag, id: Text) {
  require board.is_valid()

  claim if board.takes.row(tag) is some(taken)
      and board.permits.row(id) is some(permit)
      and permit.is_live() {
    match taken.move.position {
      :open => not permit.plan.close.has(tag)
      :closed => not permit.plan.open.has(tag)
    }
  }
}

// Nobody works on a permit that lists a failed valve, and it isn't shown as ready for work.
pub proof fn nobody_works_behind_a_failure(board: Board, id: Text, tag: Tag, now: Moment) {
  require board.is_valid(), board.has_failed(tag)

  claim if board.permits.row(id) is some(permit) and relies_on(permit, tag) {
    permit.status(now) is :isolating | :stopped
  }
}

// How a valid board may change. src/state.stet has every change prove this too.
pub spec fn Board.may_follow(self, before: Board) -> Bool {
  @keeps_releases(before)
    and @keeps_lists(before)
    and @keeps_guards(before)
    and @opens_behind_barriers(before)
    and @acts_on_reports(before)
    and @keeps_held_tags(before)
    and @trusts_only_verified(before)
}

// For as long as a valve is held, its tag means the same valve in the drawing.
spec fn Board.keeps_held_tags(self, before: Board) -> Bool {
  identical(@drawings.row(piping_key), before.drawings.row(piping_key))
    or (@drawings.row(piping_key) is some(piping)
      and if before.drawings.row(piping_key) is some(earlier) {
        every tag: Tag { before.holds.row(tag) is none or piping.keeps(earlier, tag) }
      })
}

// The board counts on this valve's being closed, to keep pressure from something that may be open.
spec fn Board.trusts(self, tag: Tag) -> Bool {
  (any opened: Tag { @waits_for(tag, opened) }) or any id: Text {
    @permits.row(id) is some(permit)
      and permit.is_live()
      and permit.has_ever_had_barriers()
      and permit.plan.close.has(tag)
  }
}

// It comes to count on a valve only as all of a live permit's closed valves are verified.
spec fn Board.trusts_only_verified(self, before: Board) -> Bool {
  every tag: Tag {
    if @trusts(tag) and not before.trusts(tag) {
      any id: Text {
        @permits.row(id) is some(permit)
          and permit.is_live()
          and permit.has_barriers()
          and permit.plan.close.has(tag)
      }
    }
  }
}

// So any signature that a live permit has for a valve is later than that valve's latest report.
spec fn Board.acts_on_reports(self, before: Board) -> Bool {
  every tag: Tag {
    if @has_failed(tag) and @failures.row(tag) != before.failures.row(tag) { @is_unsigned(tag) }
  }
}

// Nothing is taken to be opened for a permit unless a live one shields it at that moment.
spec fn Board.opens_behind_barriers(self, before: Board) -> Bool {
  every tag: Tag {
    if @is_opening_for_permit(tag) { before.is_opening_for_permit(tag) or @is_shielded(tag) }
  }
}

// A list in an operator's hand stays true: nobody comes to need a released valve before it's
// restored.
spec fn Board.keeps_releases(self, before: Board) -> Bool {
  every tag: Tag {
    if before.has_released(tag) { @is_unneeded(tag) }
  }
}

// A valve stays on a permit's list until it's restored.
spec fn Board.keeps_lists(self, before: Board) -> Bool {
  every id: Text {
    every tag: Tag {
      if before.lists(id, tag) and @holds.row(tag) is not none { @lists(id, tag) }
    }
  }
}

// Every path from a pressure source to the vent crosses a valve that waits for it.
spec fn Board.shuts_in(self, valves: [Valve], sources: [Source], vent: Vent) -> Bool {
  @holds.row(vent.tag) is some(hold) and is_cut_off(valves, hold.waiting, sources, vent.section)
}

spec fn is_cut_off(valves: [Valve], closed: Set<Tag>, sources: [Source], section: Section) -> Bool {
  opaque

  every source in sources {
    every walk: Walk {
      if leads(valves, source.section, walk.path, section) {
        any valve in walk.path { closed.has(valve.tag) }
      }
    }
  }
}

// This permit's closed valves were once all verified, and still have to stay closed for `opened`.
// Once it has ended, the drawing may change, so long as pressure still can't get to a vent.
spec fn Board.guards(self, id: Text, opened: Tag) -> Bool {
  @permits.row(id) is some(permit)
    and permit.has_ever_had_barriers()
    and permit.plan.open.has(opened)
    and @holds.row(opened)?.position == :open
    and @drawings.row(piping_key) is some(piping)
    and if permit.is_live() {
      permit.plan.is_sound(piping)
    } else {
      (every tag in permit.plan.close { @waits_for(tag, opened) }) and every vent in piping.vents {
        vent.tag != opened or @shuts_in(piping.valves, piping.sources, vent)
      }
    }
}

// A permit's closed valves guard what it opened until that's restored, or a live permit takes over.
spec fn Board.keeps_guards(self, before: Board) -> Bool {
  every id: Text {
    every opened: Tag {
      if before.guards(id, opened) and @holds.row(opened) is not none and not @is_shielded(opened) {
        @guards(id, opened) and @permits.row(id)?.plan == before.permits.row(id)?.plan
      }
    }
  }
}

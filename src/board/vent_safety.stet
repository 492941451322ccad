// No vent is ever opened to pressure, either while isolating or while restoring. That's about the
// real valves, so this says how they move, and shows it from the rules that every change keeps.
// It assumes that no valve really fails, whatever is reported.
part of board

// The valves that are really closed, and the valves and vents that may really have been opened.
pub spec data Platform { closed: List<Tag>, opened: List<Tag> }

// What's assumed of the operators, as a change leaves the board as `board`. A valve is closed once
// it's verified as closed, and stays so until it's taken to be opened, or restored. A vent may be
// opened at any time while it's taken for that, however long ago its permit ended. So may whatever
// a live permit shields, as it was before there were takes. Either may then be open until it's
// restored.
pub spec fn Platform.may_follow(self, before: Platform, board: Board) -> Bool {
  (every tag in before.closed {
    board.holds.row(tag) is none or board.is_taken_to_open(tag) or @closed.has(tag)
  })
    and (every id: Text {
      if board.permits.row(id) is some(permit) and permit.is_live() and permit.has_barriers() {
        every tag in permit.plan.close { @closed.has(tag) }
      }
    })
    and every tag in @opened {
      (board.is_vent(tag) and board.is_taken_to_open(tag))
        or board.is_shielded(tag)
        or (before.opened.has(tag) and board.holds.row(tag) is not none)
    }
}

spec fn Board.is_vent(self, tag: Tag) -> Bool {
  @drawings.row(piping_key) is some(piping) and any vent in piping.vents { vent.tag == tag }
}

// Whatever may be open, or is about to be, is guarded by a permit, and each valve that the board
// counts on is really closed.
pub spec fn Board.accounts_for(self, platform: Platform) -> Bool {
  (every tag: Tag { not @trusts(tag) or platform.closed.has(tag) }) and every opened: Tag {
    if platform.opened.has(opened) or @is_opening_for_permit(opened) {
      any id: Text { @guards(id, opened) }
    }
  }
}

// That's so while the platform is in production...
pub proof fn starts_accounted_for(board: Board) {
  require board.is_valid(), every tag: Tag { board.holds.row(tag) is none }

  claim board.accounts_for(Platform { closed: [], opened: [] })
}

// ...and after every change...
pub proof fn stays_accounted_for(before: Board, board: Board, was: Platform, platform: Platform) {
  require board.is_valid(), board.may_follow(before)
  require before.accounts_for(was), platform.may_follow(was, board)

  claim board.accounts_for(platform)
}

// ...so every path from a pressure source to an open vent has a valve on it that's really closed.
pub proof fn no_vent_is_open_to_pressure(board: Board, platform: Platform) {
  require board.accounts_for(platform)

  claim if board.drawings.row(piping_key) is some(piping) {
    every vent in piping.vents {
      if platform.opened.has(vent.tag) { platform.cuts_off(piping, vent.section) }
    }
  }
}

spec fn Platform.cuts_off(self, piping: Piping, section: Section) -> Bool {
  every source in piping.sources {
    every walk: Walk {
      if leads(piping.valves, source.section, walk.path, section) {
        any valve in walk.path { @closed.has(valve.tag) }
      }
    }
  }
}

// What has to be true of the board, in terms of its rows and not their indexes. None of this runs.
part of board

spec fn relies_on(permit: Permit, tag: Tag) -> Bool {
  permit.is_live() and (permit.plan.close.has(tag) or permit.plan.open.has(tag))
}

// No live permit lists this valve. It's about the permits themselves, and not their index.
spec fn Board.is_free(self, tag: Tag) -> Bool {
  every id: Text {
    if @permits.row(id) is some(permit) { not relies_on(permit, tag) }
  }
}

spec fn Board.holds_for(self, plan: Plan) -> Bool {
  (every tag in plan.close { @holds.row(tag)?.position == :closed })
    and every tag in plan.open { @holds.row(tag)?.position == :open }
}

// src/state.stet has every change prove that it keeps this true.
pub spec fn Board.is_valid(self) -> Bool { @has_no_flaws() and @protects_live_permits() }

spec fn Board.has_no_flaws(self) -> Bool {
  if @drawings.row(piping_key) is some(piping) { piping.is_flawless() }
}

// Each live permit's plan is sound on the piping as it is now, and all of its valves are held as it
// demands.
spec fn Board.protects_live_permits(self) -> Bool {
  every id: Text {
    if @permits.row(id) is some(permit) and permit.is_live() {
      @drawings.row(piping_key) is some(piping)
        and permit.plan.is_sound(piping)
        and @holds_for(permit.plan)
    }
  }
}

// No two live permits demand opposite positions of one valve.
pub proof fn permits_agree(board: Board, first: Text, second: Text) {
  require board.is_valid()

  claim if board.permits.row(first) is some(a) and board.permits.row(second) is some(b) {
    not (a.is_live() and b.is_live() and any tag in a.plan.close { b.plan.open.has(tag) })
  }
}

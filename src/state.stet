// The stored data, and the rules that every change to it has to pass.
import json { Json }
import server/saved_state { Tx }
import server/store
import ./access { Signer }
import ./board { Board, Move }
import ./logbook { Entry, EntryIndexes, Event }
import ./permits { Sighting }
import ./piping { Tag }

// The library's own role for whoever manages accounts. It gives no part in the work on a permit.
pub const admin_rank = 1

pub type Role = planner | operator | area_authority | crew_lead
pub Role is Json

pub type State {
  pub roles: store.Table<Text, Role> = store.Table(),  // by member id
  pub board: Board = Board(),
  pub log: store.Table<Text, Entry, store.InMemory, EntryIndexes> = store.Table(),
}

pub State is store.Tables

pub fn State.record(edit self, edit tx: Tx, take entry: Entry) { @log.insert(tx.new_id(), entry) }

pub proof fn starts_valid() { claim State {}.board.is_valid() }

pub const database = saved_state.Database<State>.new()

pub State is saved_state.Stored {
  keeps_members = true

  fn rules(before: State, after: State, edit tx: Tx) {
    State { roles: _, board, log: _ } = after  // A new table won't compile until it's listed here.
    signer = Signer { id: tx.user_id, role: before.roles.get(tx.user_id), now: tx.now }

    tx.guard_rule("only an admin changes a role", after.leaves_roles_to_admins(before, tx.role))

    is_true_record = after.only_adds_to_log(before, signer)
    tx.guard_rule("the log is only added to, in the caller's name", is_true_record)

    is_protected = after.protects_permits(before, signer)
    kept_permits =
      tx.keeps_rule("a permit is kept, and only its lead ends begun work", is_protected)
    proved require kept_permits

    is_covered = after.covers_transferred_work(before)
    kept_work = tx.keeps_rule("transferred work goes to a live permit that covers it", is_covered)
    proved require kept_work

    is_signed = after.signs_for_permits(before, signer)
    kept_signatures = tx.keeps_rule("people sign for themselves, in their own role", is_signed)
    proved require kept_signatures

    is_held = after.holds_until_restored(before, signer)
    kept_holds = tx.keeps_rule("a valve is held until an operator signs for restoring it", is_held)
    proved require kept_holds

    is_taken = after.moves_only_what_was_taken(before, signer)
    kept_moves =
      tx.keeps_rule("a move is recorded only by the operator who took the valve for it", is_taken)
    proved require kept_moves

    is_kept = after.signs_for_takes(before, signer)
    kept_takes = tx.keeps_rule("a take lasts until its move or its return is signed for", is_kept)
    proved require kept_takes

    is_reported = after.signs_for_failures(before, signer)
    kept_failures =
      tx.keeps_rule("a failure is signed for, and only the area authority clears it", is_reported)
    proved require kept_failures

    // These are never run. They're proved for every route, including any that's added later.
    if not tx.skips_proof {
      proved require if before.board.is_valid() { board.is_valid() }
      proved require if before.board.is_valid() { board.may_follow(before.board) }
    }
  }
}

fn State.leaves_roles_to_admins(self, before: State, rank: Int) -> Bool {
  @roles.all_changes(before.roles, (_, _, _) => rank >= admin_rank)
}

fn State.only_adds_to_log(self, before: State, signer: Signer) -> Bool {
  @log.all_changes(before.log, (_, old_entry, entry) => {
    old_entry is none and entry?.signature.by.id == signer.id
  })
}

// The proof for a step only goes through if this is `inline`.
inline fn State.protects_permits(self, before: State, signer: Signer) -> Bool {
  @board.all_permit_changes(before.board, (_, old_permit, new_permit) => {
    earlier = old_permit else return true
    new_permit is some(permit)
      and permit.may_follow(earlier, signer.id, signer.now, @board.failed_in(permit.plan))
  })
}

// A transfer is the one way for begun work to leave a permit without its lead.
fn State.covers_transferred_work(self, before: State) -> Bool {
  @board.all_permit_changes(before.board, (_, _, new_permit) => {
    permit = new_permit else return true
    successor = @board.permit(permit.transferred_to else return true) else return false
    successor.is_live()
      and successor.stopped is not none
      and (successor.has_work_begun or not permit.has_work_begun)
      and permit.plan.work.all(section => successor.plan.work.has(section))
      and successor.plan.required_closed >= permit.plan.required_closed
  })
}

fn State.signs_for_permits(self, before: State, signer: Signer) -> Bool {
  @board.all_permit_changes(before.board, (_, old_permit, new_permit) => {
    signer.signs_changes(old_permit, new_permit else return true)
  })
}

// The board's own rules count a valve as restored once its hold has gone.
fn State.holds_until_restored(self, before: State, signer: Signer) -> Bool {
  @board.all_hold_changes(before.board, (tag, old_hold, new_hold) => {
    earlier = old_hold else return true
    if new_hold is some(hold) { return hold.position == earlier.position }
    @logs(before, :restore(Sighting { tag, position: earlier.normal }), signer, :operator)
  })
}

// A move may be recorded on a permit, by the end of a hold, or in the log.
fn State.moves_only_what_was_taken(self, before: State, signer: Signer) -> Bool {
  on_permits = @board.all_permit_changes(before.board, (id, old_permit, new_permit) => {
    permit = new_permit else return true
    permit.settings.all((tag, setting) => {
      (old_permit is some(earlier) and earlier.settings.get(tag)?.set == setting.set)
        or @uses_take(before, signer, tag, Move {
          position: permit.plan.position_of(tag),
          permit: id,
        })
    })
  })

  in_holds = @board.all_hold_changes(before.board, (tag, old_hold, new_hold) => {
    earlier = old_hold else return true
    new_hold is not none
      or @uses_take(before, signer, tag, Move { position: earlier.normal, permit: none })
  })

  in_log = @log.all_changes(before.log, (_, _, entry) => match entry?.event {
    some(:step(id, :set(seen))) =>
      @uses_take(before, signer, seen.tag, Move { position: seen.position, permit: id })
    some(:restore(seen)) =>
      @uses_take(before, signer, seen.tag, Move { position: seen.position, permit: none })
    else => true
  })

  on_permits and in_holds and in_log
}

// Whether the change ends the caller's own take for this very move.
fn State.uses_take(self, before: State, signer: Signer, tag: Tag, move: Move) -> Bool {
  before.board.take_of(tag) is some(taken)
    and taken.by.id == signer.id
    and taken.move == move
    and @board.take_of(tag) is none
}

// A take begins and ends only with a signature in the log, and is never edited.
fn State.signs_for_takes(self, before: State, signer: Signer) -> Bool {
  @board.all_take_changes(before.board, (tag, old_take, new_take) => match (old_take, new_take) {
    (none, some(taken)) =>
      taken.by.id == signer.id and @logs(before, :take_valve(tag, taken.move), signer, :operator)
    (some(taken), none) => {
      seen = Sighting { tag, position: taken.move.position }
      moved: Event = if taken.move.permit is some(id) {
        :step(id, :set(seen))
      } else {
        :restore(seen)
      }

      given_back = Event.give_back(tag, taken.move)
      by_operator =
        @logs(before, moved, signer, :operator) or @logs(before, given_back, signer, :operator)
      (by_operator and taken.by.id == signer.id)
        or @logs(before, given_back, signer, :area_authority)
    }
    else => false
  })
}

fn State.signs_for_failures(self, before: State, signer: Signer) -> Bool {
  @board.all_failure_changes(before.board, (tag, _, new_failure) => match new_failure {
    some(failure) => signer.signs_in_any_role(failure.reported)
    none => @logs_any(before, signer, :area_authority, event => {
      event is :clear(cleared, _, _) and cleared == tag
    })
  })
}

// Whether the change adds this event to the log, signed by the caller in this role.
fn State.logs(self, before: State, event: Event, signer: Signer, role: Role) -> Bool {
  @logs_any(before, signer, role, logged => logged == event)
}

inline fn State.logs_any(
  self,
  before: State,
  signer: Signer,
  role: Role,
  is_wanted: fn(Event) -> Bool,
) -> Bool {
  not @log.all_changes(before.log, (_, _, entry) => {
    not (entry is some(line) and is_wanted(line.event) and signer.signs(line.signature, role))
  })
}

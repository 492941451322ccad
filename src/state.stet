// The stored data, and the rules that every change to it has to pass.
import json { Json }
import server/saved_state { Tx }
import server/store
import ./access { Signer }
import ./board { Board }
import ./logbook { Entry, EntryIndexes, Event }
import ./permits { Report, Signature }

// The library's own role for whoever manages accounts. It gives no part in the work on a permit.
pub const admin_rank = 1

pub type Role = planner | operator | area_authority | crew_lead
pub Role is Json

pub type State {
  pub roles: store.Table<Text, Role> = store.Table(),  // by member id
  pub board: Board = Board(),
  pub log: store.Table<Text, Entry, store.InMemory, EntryIndexes> = store.Table(),
}

pub State is store.Tables

pub fn State.record(edit self, edit tx: Tx, take event: Event, take signature: Signature) {
  @log.insert(tx.new_id(), Entry { event, signature })
}

pub proof fn starts_valid() { claim State {}.board.is_valid() }

pub const database = saved_state.Database<State>.new()

pub State is saved_state.Stored {
  keeps_members = true

  fn rules(before: State, after: State, edit tx: Tx) {
    State { roles, board, log } = after  // A new table won't compile until it's listed here.

    by_admin = roles.all_changes(before.roles, (_, _, _) => tx.role >= admin_rank)
    tx.guard_rule("only an admin changes a role", by_admin)

    is_true_record = log.all_changes(before.log, (_, old_entry, entry) => {
      old_entry is none and entry?.signature.by.id == tx.user_id
    })

    tx.guard_rule("the log is only added to, in the caller's name", is_true_record)

    is_protected = board.all_permit_changes(before.board, (old_permit, new_permit) => {
      earlier = old_permit else return true
      new_permit is some(permit) and permit.may_follow(earlier, tx.user_id, tx.now)
    })

    kept_permits =
      tx.keeps_rule("a permit is kept, and only its lead ends begun work", is_protected)
    proved require kept_permits

    signer = Signer { id: tx.user_id, role: before.roles.get(tx.user_id), now: tx.now }
    is_signed = board.all_permit_changes(before.board, (old_permit, new_permit) => {
      signer.signs_changes(old_permit, new_permit else return true)
    })

    kept_signatures = tx.keeps_rule("people sign for themselves, in their own role", is_signed)
    proved require kept_signatures

    // The board's own rules count a valve as restored once its hold has gone.
    is_held = board.all_hold_changes(before.board, (tag, old_hold, new_hold) => {
      earlier = old_hold else return true
      if new_hold is some(hold) { return hold.position == earlier.position }
      restored = Event.restore(Report { tag, position: earlier.normal })
      is_unsigned = log.all_changes(before.log, (_, _, entry) => {
        not (entry is some(line)
          and line.event == restored
          and signer.signs(line.signature, :operator))
      })

      not is_unsigned
    })

    kept_holds = tx.keeps_rule("a valve is held until an operator signs for restoring it", is_held)
    proved require kept_holds

    // These are never run. They're proved for every route, including any that's added later.
    if not tx.skips_proof {
      proved require if before.board.is_valid() { board.is_valid() }
      proved require if before.board.is_valid() { board.may_follow(before.board) }
    }
  }
}

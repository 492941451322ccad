// The permit board: the piping, the permits, and the valves that they hold. This file has its
// tables, which can be edited only by the methods in its parts.
part board/drawings
part board/new_permits
part board/takes
part board/steps
part board/transfers
part board/ends
part board/failures
part board/held_valves
part board/restorations
part board/pages
part board/reserve
part board/rules
part board/vent_safety
part proofs/board

import json { Json }
import server/store
import ./permits { Permit, Person, Reason, Sighting, Signature, Status, Step, Stop, Transfer }
import ./piping { Flaw, Piping, Position, Section, Source, Tag, Valve, Vent, tags_are_unique }
import ./plans { Plan, Problem, Survey }
import ./tracing { Network, Walk, crossed, falls_short, leads }

// A valve or a vent that's out of production. It's held from when a permit first lists it
// until an operator has restored it.
pub data Hold {
  position: Position,
  normal: Position,

  // For one that's open, the valves that wait for it. Ended permits closed them, and they may be
  // all that keeps pressure from it, so they stay closed until it's restored.
  waiting: Set<Tag> = Set(),
}

pub Hold is store.Row { waiting as "behind" }

pub type Refusal =
  | no_piping
  | invalid_piping(List<Flaw>)
  | piping_in_use(changed: List<Tag>)
  | piping_exposes(Exposed)
  | unsafe_plan(List<Problem>)
  | conflicts(List<HeldValve>)
  | too_many_permits
  | no_such_permit
  | step(permits.Refusal)
  | too_many_barriers(opened: List<Tag>)
  | not_held
  | still_needed(HeldValve)
  | not_normal
  | valve_taken(HeldValve)
  | not_taken
  | no_such_valve
  | valve_failed(List<Tag>)
  | not_failed

// The piping is one row, so that a change which leaves it alone doesn't copy it.
const piping_key = 0

data PermitIndexes {
  transferred_to: store.Index<Text>,
  reserve: store.Index<Int>,

  // These have only live permits.
  live: store.Index<Int>,
  relies_on: store.Index<Tag>,
  shields: store.Index<Tag>,  // What it keeps open, once its barriers are verified.
  waits_to_leave: store.Index<Int>,
}

const live_key = 0

PermitIndexes is store.Indexes<Text, Permit> {
  fn add_keys(edit self, _id: Text, permit: Permit) {
    claim every tag: Tag {
      @relies_on.has(tag) == ((old @relies_on).has(tag) or relies_on(permit, tag))
    }

    claim every tag: Tag {
      @shields.has(tag) == ((old @shields).has(tag) or shields(permit, tag))
    }

    claim @live.has(live_key) == ((old @live).has(live_key) or permit.is_live())
    claim every id: Text {
      @transferred_to.has(id) == ((old @transferred_to).has(id) or permit.transferred_to == id)
    }

    if permit.transferred_to is some(successor) { @transferred_to.add(successor) }
    if reserve_for(permit) > 0 { @reserve.add_amount(total_key, reserve_for(permit)) }
    if not permit.is_live() { return }
    @live.add(live_key)
    add_all(edit @relies_on, permit.plan.tags())
    if permit.has_barriers() { add_all(edit @shields, permit.plan.open) }
    if permit.has_ever_had_barriers() {
      @waits_to_leave.add_amount(total_key, permit.plan.close.size * permit.plan.open.size)
    }
  }
}

fn add_all(edit index: store.Index<Tag>, tags: [Tag]) {
  claim every tag: Tag { index.has(tag) == ((old index).has(tag) or tags.has(tag)) }

  for tag in tags { index.add(tag) }
}

data HoldIndexes {
  waiting: store.Index<Tag>,
  open_first: store.Index<Int>,
  waits: store.Index<Int>,
}

// A hold's key in `open_first`. The closed valves wait for the open ones, so they come after them.
table rank_of(position: Position) -> Int {
  :open   => 0
  :closed => 1
}

HoldIndexes is store.Indexes<Tag, Hold> {
  fn add_keys(edit self, _tag: Tag, hold: Hold) {
    claim every tag: Tag {
      @waiting.has(tag) == ((old @waiting).has(tag) or hold.waiting.has(tag))
    }

    for tag in hold.waiting { @waiting.add(tag) }
    @waits.add_amount(total_key, hold.waiting.size)
    @open_first.add(rank_of(hold.position))
  }
}

pub type Board {
  drawings: store.Table<Int, Piping> = store.Table(),
  permits: store.Table<Text, Permit, store.InMemory, PermitIndexes> = store.Table(),
  holds: store.Table<Tag, Hold, store.InMemory, HoldIndexes> = store.Table(),
  takes: store.Table<Tag, Take> = store.Table(),
  failures: store.Table<Tag, Failure> = store.Table(),
  leftovers: store.Table<Tag, Leftover, store.InMemory, LeftoverIndexes> = store.Table(),
}

pub Board is store.Tables { may edit }

pub fn Board.new() -> Board { Board {} }

pub fn Board.piping(self) -> Piping? { @drawings.get(piping_key) }

pub fn Board.permit(self, id: Str) -> Permit? { @permits.get(id) }

// Whether `rule` is true of each permit that this change has added, edited or removed.
pub inline fn Board.all_permit_changes(
  self,
  before: Board,
  rule: fn(Text, Permit?, Permit?) -> Bool,
) -> Bool {
  @permits.all_changes(before.permits, (id, old_permit, permit) => rule(id, old_permit, permit))
}

// The same for each hold.
pub inline fn Board.all_hold_changes(
  self,
  before: Board,
  rule: fn(Tag, Hold?, Hold?) -> Bool,
) -> Bool {
  @holds.all_changes(before.holds, (tag, old_hold, hold) => rule(tag, old_hold, hold))
}

// The same for each take.
pub inline fn Board.all_take_changes(
  self,
  before: Board,
  rule: fn(Tag, Take?, Take?) -> Bool,
) -> Bool {
  @takes.all_changes(before.takes, (tag, old_take, new_take) => rule(tag, old_take, new_take))
}

// The same for each failure.
pub inline fn Board.all_failure_changes(
  self,
  before: Board,
  rule: fn(Tag, Failure?, Failure?) -> Bool,
) -> Bool {
  @failures.all_changes(before.failures, (tag, earlier, failure) => rule(tag, earlier, failure))
}

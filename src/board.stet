// The permit board: the piping, the permits, and the valves that they hold. Its tables can be
// edited only by the methods here.
part board/drawings
part board/new_permits
part board/held_valves
part board/pages
part board/takes
part board/failures
part board/transfers
part board/leftovers
part board/reserve
part board/rules
part board/vent_safety
part proofs/board

import json { Json }
import server/store
import ./permits { Permit, Person, Reason, Report, Signature, Status, Step, Stop, Transfer }
import ./piping { Flaw, Piping, Position, Section, Source, Tag, Valve, Vent, tags_are_unique }
import ./plans { Plan, Problem, Survey }
import ./tracing { Network, Walk, crossed, falls_short, leads }

// A valve or a vent that's out of production. It's held from when a permit first lists it
// until an operator has restored it.
pub data Hold {
  position: Position,
  normal: Position,

  // For one that's open, the closed valves of ended permits that may be all that keeps pressure
  // from it. They stay closed until it's restored.
  behind: Set<Tag> = Set(),
}

// `safe_to_restore` is in the order to do it.
pub data Restoration is Json { safe_to_restore: List<HeldValve>, still_held: List<HeldValve> }

pub type Refusal =
  | no_piping
  | invalid_piping(List<Flaw>)
  | piping_in_use(changed: List<Tag>)
  | piping_exposes(Exposed)
  | unsafe_plan(List<Problem>)
  | conflicts(List<HeldValve>)
  | too_many_permits
  | no_such_permit
  | step(permits.Refusal)
  | too_many_barriers(opened: List<Tag>)
  | not_held
  | still_needed(HeldValve)
  | not_normal
  | valve_taken(HeldValve)
  | not_taken
  | no_such_valve
  | valve_failed(List<Tag>)
  | not_failed

// The most valves in a hold's `behind`. Ending a permit saves up to 200 holds in one change, and
// its reply goes through all that their valves wait for, so neither may grow without limit.
const max_barriers = 1_000

// The piping is one row, so that a change which leaves it alone doesn't copy it.
const piping_key = 0

data PermitIndexes {
  transferred_to: store.Index<Text>,
  reserve: store.Index<Int>,

  // These have only live permits.
  live: store.Index<Int>,
  relies_on: store.Index<Tag>,
  shields: store.Index<Tag>,  // What it keeps open, once its barriers are verified.
  waits_to_leave: store.Index<Int>,
}

const live_key = 0

PermitIndexes is store.Indexes<Text, Permit> {
  fn add_keys(edit self, _id: Text, permit: Permit) {
    claim every tag: Tag {
      @relies_on.has(tag) == ((old @relies_on).has(tag) or relies_on(permit, tag))
    }

    claim every tag: Tag {
      @shields.has(tag) == ((old @shields).has(tag) or shields(permit, tag))
    }

    claim @live.has(live_key) == ((old @live).has(live_key) or permit.is_live())
    claim every id: Text {
      @transferred_to.has(id) == ((old @transferred_to).has(id) or permit.transferred_to == id)
    }

    if permit.transferred_to is some(successor) { @transferred_to.add(successor) }
    if reserve_for(permit) > 0 { @reserve.add_amount(total_key, reserve_for(permit)) }
    if not permit.is_live() { return }
    @live.add(live_key)
    add_all(edit @relies_on, permit.plan.tags())
    if permit.has_barriers() { add_all(edit @shields, permit.plan.open) }
    if permit.has_ever_had_barriers() {
      @waits_to_leave.add_amount(total_key, permit.plan.close.size * permit.plan.open.size)
    }
  }
}

fn add_all(edit index: store.Index<Tag>, tags: [Tag]) {
  claim every tag: Tag { index.has(tag) == ((old index).has(tag) or tags.has(tag)) }

  for tag in tags { index.add(tag) }
}

data HoldIndexes { behind: store.Index<Tag>, open_first: store.Index<Int>, waits: store.Index<Int> }

HoldIndexes is store.Indexes<Tag, Hold> {
  fn add_keys(edit self, _tag: Tag, hold: Hold) {
    claim every tag: Tag {
      @behind.has(tag) == ((old @behind).has(tag) or hold.behind.has(tag))
    }

    for tag in hold.behind { @behind.add(tag) }
    @waits.add_amount(total_key, hold.behind.size)
    @open_first.add(if hold.position is :open { 0 } else { 1 })
  }
}

pub type Board {
  drawings: store.Table<Int, Piping> = store.Table(),
  permits: store.Table<Text, Permit, store.InMemory, PermitIndexes> = store.Table(),
  holds: store.Table<Tag, Hold, store.InMemory, HoldIndexes> = store.Table(),
  takes: store.Table<Tag, Take> = store.Table(),
  failures: store.Table<Tag, Failure> = store.Table(),
  leftovers: store.Table<Tag, Leftover, store.InMemory, LeftoverIndexes> = store.Table(),
}

pub Board is store.Tables { may edit }

pub fn Board.new() -> Board { Board {} }

pub fn Board.piping(self) -> Piping? { @drawings.get(piping_key) }

pub fn Board.permit(self, id: Str) -> Permit? { @permits.get(id) }

// Whether `rule` is true of each permit that this change has added, edited or removed.
pub inline fn Board.all_permit_changes(
  self,
  before: Board,
  rule: fn(Text, Permit?, Permit?) -> Bool,
) -> Bool {
  @permits.all_changes(before.permits, (id, old_permit, permit) => rule(id, old_permit, permit))
}

// The same for each hold.
pub inline fn Board.all_hold_changes(
  self,
  before: Board,
  rule: fn(Tag, Hold?, Hold?) -> Bool,
) -> Bool {
  @holds.all_changes(before.holds, (tag, old_hold, hold) => rule(tag, old_hold, hold))
}

// The same for each take.
pub inline fn Board.all_take_changes(
  self,
  before: Board,
  rule: fn(Tag, Take?, Take?) -> Bool,
) -> Bool {
  @takes.all_changes(before.takes, (tag, old_take, new_take) => rule(tag, old_take, new_take))
}

// The same for each failure.
pub inline fn Board.all_failure_changes(
  self,
  before: Board,
  rule: fn(Tag, Failure?, Failure?) -> Bool,
) -> Bool {
  @failures.all_changes(before.failures, (tag, earlier, failure) => rule(tag, earlier, failure))
}

pub fn Board.take_step(edit self, id: Str, step: Step, take signature: Signature) {
  claim @permits.differs_only_at(old @permits, id)
  claim @holds_the_same_way(old self)
  claim if succeeds {
    (old @permits).row(id) is some(before)
      and @permits.row(id) is some(after)
      and after.has_taken(before, step, signature)
  } else {
    identical(self, old self)
  }

  claim if step is :stop(_) { @needs_the_same_valves(old self) }

  // Every valve that a step releases is on that permit's list, whoever closed it.
  claim every tag: Tag {
    if @has_released(tag) and not (old self).has_released(tag) {
      @permits.row(id) is some(after)
        and any valve in @restoration(id, after.plan).safe_to_restore { valve.tag == tag }
    }
  }

  claim if (old self).is_valid() { @is_valid() and @may_follow(old self) }
  claim if (old self).is_valid() { @lists_releases(old self, id) }

  var permit = @permits.get(id) else fail Refusal.no_such_permit
  verifies_barrier = step is :verify(_) and not permit.has_ever_had_barriers()
  permit.take_step(step, signature) catch refusal { fail Refusal.step(refusal) }
  if verifies_barrier { @check_room_for_barriers(permit) }
  if step is :verify(report) and @failures.has(report.tag) {
    fail Refusal.valve_failed([report.tag])
  }

  if step is :set(report) {
    @finish_take(report.tag, signature.by, Move { position: report.position, permit: id })
  }

  @permits.put(id, permit)
  if permit.is_live() { return }
  @note_leftovers(id, permit.plan)

  // A permit that never had its barriers never let anything be opened, or shielded what was.
  if permit.has_ever_had_barriers() { @leave_barriers(permit.plan) }
}

// A permit always has to be able to end, so this is checked before it first has its barriers. One
// report can then leave every live permit on a vent with no other to excuse it, so the last valve
// is verified only if there's room for all of theirs too.
fn Board.check_room_for_barriers(self, permit: Permit) {
  plan = permit.plan
  needed = if permit.has_barriers() { @barriers_alongside(plan).size } else { plan.close.size }
  crowded = plan.open.filter(tag => {
    @holds.read(tag, hold => hold.behind.size + needed > max_barriers) == true
  })

  if not crowded.is_empty() { fail Refusal.too_many_barriers(crowded) }
}

// The plan's closed valves, and all that live permits may leave closed for anything that it opens.
fn Board.barriers_alongside(self, plan: Plan) -> Set<Tag> {
  var barriers = Set.of(plan.close)
  for id in Set.of(plan.open.flat_map(tag => @relying_on(tag))) {
    other = @permits.get(id) else panic("a permit is never dropped")
    if other.has_ever_had_barriers() { barriers.extend(other.plan.close) }
  }

  barriers
}

// Keeps an ended permit's closed valves shut for as long as what it opened needs them. That's until
// it's restored, unless a live permit keeps it open behind verified barriers of its own.
fn Board.leave_barriers(edit self, plan: Plan) {
  claim @holds_the_same_way(old self)

  claim every tag: Tag {
    every opened: Tag {
      @is_barrier_for(tag, opened)
        == ((old self).is_barrier_for(tag, opened)
          or (plan.close.has(tag) and plan.open.has(opened) and not @is_shielded(opened)))
    }
  }

  claim if @drawings.row(piping_key) is some(piping) {
    every vent in piping.vents {
      if (old self).shuts_in(piping.valves, piping.sources, vent)
          or (plan.is_sound(piping) and plan.open.has(vent.tag) and not @is_shielded(vent.tag)) {
        @shuts_in(piping.valves, piping.sources, vent)
      }
    }
  }

  for done, tag in plan.open {
    invariant @holds_the_same_way(old self)
    invariant every opened in plan.open[..done] {
      @is_shielded(opened) or @holds.row(opened) is not none
    }

    invariant every other: Tag {
      every opened: Tag {
        @is_barrier_for(other, opened)
          == ((old self).is_barrier_for(other, opened)
            or (plan.close.has(other)
              and plan.open[..done].has(opened)
              and not @is_shielded(opened)))
      }
    }

    if @permits.count_by(it => it.shields, tag) > 0 { continue }
    is_held = @holds.update(tag, hold => hold.behind.extend(plan.close))
    if not is_held { panic("a permit's valves are held until it ends") }
  }

  proof if @drawings.row(piping_key) is some(piping) {
    left_barriers_shut_in(old self, self, plan, piping)
  }
}

// What can be restored of a permit's valves now, along with any vent that another crew has left
// open behind them, and any valve that was left closed for them. Long after a permit has ended,
// another may have held its valves the other way, so this goes by how they're held and not by the
// plan.
pub fn Board.restoration(self, id: Str, plan: Plan) -> Restoration {
  // A valve is never listed as safe to restore while any live permit relies on it.
  claim every valve in result.safe_to_restore { @has_released(valve.tag) }

  // The operator is told the position that `restore` will ask for.
  claim every valve in result.safe_to_restore { valve.normal == @holds.row(valve.tag)?.normal }

  // No released valve is left out that's in the plan, or was kept closed for one that is.
  claim every tag: Tag {
    if @has_released(tag) and (plan.tags().has(tag) or @is_barrier_for_any(tag, plan.tags())) {
      any valve in result.safe_to_restore { valve.tag == tag }
    }
  }

  claim if @permits.row(id)?.plan == plan {
    every tag: Tag {
      if @lists(id, tag) {
        any valve in result.safe_to_restore { valve.tag == tag }
      }
    }
  }

  // An operator moves a valve before recording it, so the order of this list is all that stops them
  // from letting pressure in behind an open vent.
  claim if @is_valid() { @is_safe_order(result.safe_to_restore) }

  listed = @with_leftovers(id, plan)
  tags = @with_awaited(listed)
  valves = @held_among(tags)
  safe_to_restore = valves.filter(valve => valve.is_released)

  proof if @is_valid() { list_is_in_safe_order(self, listed, tags, safe_to_restore) }

  Restoration { safe_to_restore, still_held: valves.filter(valve => not valve.is_released) }
}

// The plan's valves, and the released ones that other permits have left closed for them, now or
// when this one ended.
fn Board.with_leftovers(self, id: Str, plan: Plan) -> List<Tag> {
  claim every tag: Tag {
    result.has(tag)
      == (plan.tags().has(tag)
        or (@is_unneeded(tag)
          and (@leftovers.row(tag)?.permit == id or @is_barrier_for_any(tag, plan.tags()))))
  }

  listed = plan.tags()
  barriers = Set.of(@leftovers_of(id) + @left_closed_for(listed))
  listed + barriers.keys().filter(tag => not listed.has(tag) and @is_released(tag))
}

// These valves, and whatever those that are released wait for.
fn Board.with_awaited(self, listed: [Tag]) -> List<Tag> {
  claim every tag: Tag {
    result.has(tag) == (listed.has(tag) or @is_awaited(tag, listed))
  }

  var tags = Set.of(listed)
  for done, tag in listed {
    invariant every other: Tag {
      tags.has(other) == (listed.has(other) or @is_awaited(other, listed[..done]))
    }

    if @is_released(tag) { tags.extend(@waits_for(tag)) }
  }

  tags.keys()
}

// Those of the valves that are held, with the open ones first.
fn Board.held_among(self, tags: [Tag]) -> List<HeldValve> {
  claim every valve in result {
    tags.has(valve.tag)
      and valve.is_released == @has_released(valve.tag)
      and valve.normal == @holds.row(valve.tag)?.normal
  }

  claim every tag in tags {
    @holds.row(tag) is none or any valve in result { valve.tag == tag }
  }

  claim @lists_open_first(result)

  tags.filter_map(tag => @held_valve(tag)).sorted_by(valve => valve.held is :closed)
}

// Records that a valve is back in its normal position, which frees it for any plan.
pub fn Board.restore(edit self, tag: Tag, position: Position, operator: Person) {
  // A valve is restored just if no live permit relies on it, nothing is still open behind it, and
  // this operator has taken it for that.
  claim succeeds
    == ((old @holds).row(tag)?.normal == position
      and (old self).is_restorable(tag)
      and (old @takes).row(tag) is some(taken)
      and taken.by.id == operator.id
      and taken.move == Move { position, permit: none })
  claim if succeeds { @holds.row(tag) is none }
  claim @holds.differs_only_at(old @holds, tag)
  claim if (old self).is_valid() { @is_valid() and @may_follow(old self) }

  if position != @position_to_restore(tag) { fail Refusal.not_normal }
  @finish_take(tag, operator, Move { position, permit: none })
  @holds.remove(tag)
  @leftovers.remove(tag)
}

fn Board.position_to_restore(self, tag: Tag) -> Position {
  valve = @held_valve(tag) else fail Refusal.not_held
  if @is_relied_on(tag) or valve.waits_for_count > 0 { fail Refusal.still_needed(valve) }
  valve.normal
}

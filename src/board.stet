// The permit board: the piping, the permits, and the valves that they hold. Its tables can be
// edited only by the methods here.
import json { Json }
import server/store
import ./permits { Permit, Signature, Step }
import ./piping { Flaw, Piping, Position, Tag }
import ./plans { Plan, Problem }

// A valve or a vent that's out of production. It's held from when a permit first lists it.
pub data Hold { position: Position, normal: Position }

// A valve that a plan can't have. `permits` are the live ones that rely on it.
pub data Conflict is Json { tag: Tag, held: Position, permits: List<Text> }

pub type Refusal =
  | no_piping
  | invalid_piping(List<Flaw>)
  | piping_in_use
  | unsafe_plan(List<Problem>)
  | conflicts(List<Conflict>)
  | too_many_permits
  | no_such_permit
  | step(permits.Refusal)

pub const max_live_permits = 1_000

// The piping is one row, so that a change which leaves it alone doesn't copy it.
const piping_key = 0

// Only live permits are indexed.
data PermitIndexes { live: store.Index<Int>, relies_on: store.Index<Tag> }

const live_key = 0

PermitIndexes is store.Indexes<Text, Permit> {
  fn add_keys(edit self, _id: Text, permit: Permit) {
    if not permit.is_live() { return }
    @live.add(live_key)
    for tag in permit.plan.tags() { @relies_on.add(tag) }
  }
}

pub type Board {
  drawings: store.Table<Int, Piping> = store.Table(),
  permits: store.Table<Text, Permit, store.InMemory, PermitIndexes> = store.Table(),
  pub readonly holds: store.Table<Tag, Hold> = store.Table(),
}

pub Board is store.Tables { may edit }

pub fn Board.new() -> Board { Board {} }

pub fn Board.piping(self) -> Piping? { @drawings.get(piping_key) }

pub fn Board.permit(self, id: Str) -> Permit? { @permits.get(id) }

// The ids of the live permits that list this valve.
pub fn Board.relying_on(self, tag: Tag) -> List<Text> {
  @permits.all_with_key(it => it.relies_on, tag).keys()
}

// Every plan was traced on the piping as it is, so that can't change while any valve is held.
pub fn Board.replace_piping(edit self, take piping: Piping) {
  flaws = piping.flaws()
  if not flaws.is_empty() { fail Refusal.invalid_piping(flaws) }
  if @holds.size() > 0 { fail Refusal.piping_in_use }
  @drawings.put(piping_key, piping)
}

pub fn Board.conflicts(self, plan: Plan) -> List<Conflict> {
  plan.tags().filter_map(tag => {
    hold = try @holds.get(tag)
    if hold.position == plan.position_of(tag) { return none }
    Conflict { tag, held: hold.position, permits: @relying_on(tag) }
  })
}

// Adds a permit, and holds its valves from this moment on.
pub fn Board.add_permit(edit self, id: Str, take permit: Permit) {
  piping = @piping() else fail Refusal.no_piping
  problems = permit.plan.problems(piping)
  if not problems.is_empty() { fail Refusal.unsafe_plan(problems) }

  conflicts = @conflicts(permit.plan)
  if not conflicts.is_empty() { fail Refusal.conflicts(conflicts) }
  if @permits.count_by(it => it.live, live_key) >= max_live_permits {
    fail Refusal.too_many_permits
  }

  normal_positions = piping.normal_positions()
  for tag in permit.plan.tags() {
    if @holds.has(tag) { continue }
    normal = normal_positions.get(tag) else panic("a sound plan names only known valves")
    @holds.insert(tag, Hold { position: permit.plan.position_of(tag), normal })
  }

  @permits.insert(id, permit)
}

// Returns the permit as it is after the step.
pub fn Board.take_step(edit self, id: Str, step: Step, take signature: Signature) -> Permit {
  var permit = @permits.get(id) else fail Refusal.no_such_permit
  permit.take_step(step, signature) catch refusal { fail Refusal.step(refusal) }
  @permits.put(id, permit)
  permit
}

// Random days on small platforms. Operators move real valves just as the board tells them to, and
// after every move the test looks at the pipes themselves for anything that would hurt a crew.
import random
import ./board { Board, Failure, HeldValve }
import ./model { fewest_closed, is_safe }
import ./permits { Permit, Sighting, Step, Transfer }
import ./piping { Piping, Position, Section, Source, Tag, Valve, Vent }
import ./plans { Plan }
import ./samples { person, signed }

// A line from the wells, with a vent on each section, and a bypass round its middle valve.
//
//     wells -V1- s1 -V2- s2 -V3,V4- s3 -V5- s4
fn line() -> Piping {
  joints = [("wells", "s1"), ("s1", "s2"), ("s2", "s3"), ("s2", "s3"), ("s3", "s4")]
  Piping {
    sections: ["wells", "s1", "s2", "s3", "s4"],
    sources: [Source { section: "wells", required_closed: 1 }],
    valves: List.filled_by(5, i => {
      Valve {
        tag: "V{i + 1}",
        from: joints[i].0,
        to: joints[i].1,
        normal: if i == 3 { :closed } else { :open },
      }
    }),
    vents: List.filled_by(4, i => Vent { tag: "D{i + 1}", section: "s{i + 1}" }),
  }
}

// These are all sound, and many share a valve or want it the other way.
const sound_plans: List<Plan> = [
  Plan { work: ["s4"], close: ["V1"], open: ["D4"] },
  Plan { work: ["s4"], close: ["V2"], open: ["D4"] },
  Plan { work: ["s4"], close: ["V5"], open: ["D4"] },
  Plan { work: ["s4"], close: ["V3", "V4"], open: ["D3", "V5"] },
  Plan { work: ["s3"], close: ["V1", "V2"], open: ["D1", "D3"], required_closed: 2 },
  Plan { work: ["s2"], close: ["V1", "D1"], open: ["V4", "D3"] },
]

// Four to six sections, joined as a tree and then by up to three more valves, with one or two
// sources. Most sections have a vent, even those that are sources.
fn random_piping(edit rng: random.Rng) -> Piping {
  size = 4 + rng.below(3)
  sections: List<Section> = List.filled_by(size, i => "s{i}")
  var valves = List<Valve>(), vents = List<Vent>()
  for number in 1..size + rng.below(4) {
    to = if number < size { number } else { 1 + rng.below(size - 1) }
    normal: Position = if rng.below(4) == 0 { :closed } else { :open }
    valves.push(Valve { tag: "V{number}", from: sections[rng.below(to)], to: sections[to], normal })
  }

  for number, section in sections {
    letter = if number % 2 == 0 { "D" } else { "X" }  // Some sort after the valves.
    if rng.below(4) > 0 { vents.push(Vent { tag: "{letter}{number}", section }) }
  }

  sources = List.filled_by(1 + rng.below(2), i => {
    Source { section: sections[i * rng.below(size)], required_closed: 1 + rng.below(3) / 2 }
  })

  Piping { sections, sources, valves, vents }
}

fn random_plan(piping: Piping, edit rng: random.Rng) -> Plan {
  var close = List<Tag>(), open = List<Tag>()
  for tag in piping.tags() {
    match rng.below(5) {
      0 | 1 => close.push(tag)
      2 => open.push(tag)
      else => {}
    }
  }

  work = List.filled_by(1 + rng.below(2), _ => piping.sections[rng.below(piping.sections.size)])
  Plan { work, close, open, required_closed: 1 + rng.below(4) / 3 }
}

// Up to six plans that the model finds safe. The plan check has to agree about each that's tried.
fn random_sound_plans(piping: Piping, edit rng: random.Rng) -> List<Plan> {
  var plans = List<Plan>()
  for _ in 0..200 {
    plan = random_plan(piping, edit rng)
    is_sound = is_safe(piping, plan)
    expect plan.problems(piping).is_empty() == is_sound
    if is_sound { plans.push(plan) }
    if plans.size == 6 { break }
  }

  plans
}

// The drawing with one thing added, changed or removed. It has no flaws, and keeps a valve.
fn revised(take piping: Piping, edit rng: random.Rng) -> Piping {
  (size, at) = (piping.sections.size, rng.below(piping.sections.size))
  (here, there) = (piping.sections[at], piping.sections[(at + 1 + rng.below(size - 1)) % size])
  (tag, index) = ("N{rng.below(4)}", rng.below(piping.valves.size))
  (is_new, valve) = (not piping.tags().has(tag), copy piping.valves[index])
  match rng.below(10) {
    0..=2 if is_new => piping.valves.push(Valve { tag, from: here, to: there, normal: :closed })
    3 if is_new => piping.vents.push(Vent { tag, section: here })
    4 => {
      piping.sources.truncate(1)
      piping.sources.push(Source { section: here, required_closed: 1 })
    }
    5 => piping.sources[0].required_closed = 1 + rng.below(2)
    6 => piping.valves[index] = Valve { ..valve, from: valve.to, to: valve.from }
    7 => piping.valves[index].normal = if valve.normal is :open { :closed } else { :open }
    8 if piping.vents.size > 1 => piping.vents[0].section = here
    else => if piping.valves.size > 1 { _ = piping.valves.remove(index) }
  }

  piping
}

fn meaning(piping: Piping, tag: Tag) -> Text? {
  if piping.vents.first_where(vent => vent.tag == tag) is some(vent) { return "on {vent.section}" }
  valve = try piping.valves.first_where(valve => valve.tag == tag)
  "{valve.normal} between {[valve.from, valve.to].sorted()}"
}

// A move that an operator has been told to make, and is on the way to. With no permit, it restores.
data Errand { operator: Text, tag: Tag, position: Position, permit: Int? }

type World {
  piping: Piping = line(),
  plans: List<Plan> = sound_plans,  // Those that a planner may submit.
  board: Board = Board(),
  positions: Map<Tag, Position> = Map(),  // Where the valves really are.
  submitted: List<Plan> = [],             // A permit's id is its index here.
  live: List<Int> = [],
  told_to_restore: Set<Tag> = Set(),
  unrestored: Map<Int, List<Tag>> = Map(),  // What's left of the valves that each end released.
  has_slow_operators: Bool,
  errands: List<Errand> = [],
  now: Moment = Moment.epoch(),
  has_revisions: Bool = false,

  // Reported valves don't really leak here, so the pipes still have to be safe after every move.
  has_reports: Bool,
  failed: Set<Tag> = Set(),
  unset: Set<(Int, Tag)> = Set(),  // Each permit's valves that haven't been set since a report.
  halted: Set<Int> = Set(),  // The permits that haven't been accepted since a stop or a report.
  begun: Map<Int, List<Section>> = Map(),  // The unfinished work, by the permit that now has it.
}

fn World.normal(self, tag: Tag) -> Position {
  @piping.valves.first_where(valve => valve.tag == tag)?.normal else :closed
}

fn World.position(self, tag: Tag) -> Position { @positions.get(tag) else @normal(tag) }

fn World.permit(self, id: Int) -> Permit { @board.permit("{id}") else panic("no such permit") }

fn World.is_relied_on(self, tag: Tag) -> Bool {
  @live.any(id => @submitted[id].close.has(tag) or @submitted[id].open.has(tag))
}

fn World.sign_step(edit self, id: Int, step: Step, name: Str) -> Bool {
  @board.sign_step("{id}", step, signed(name, @now)) catch _ { return false }
  match step {
    :set(seen) => _ = @unset.swap_remove((id, seen.tag))
    :accept => {
      _ = @halted.swap_remove(id)
      @begun.get_or_insert(id, []).extend(@submitted[id].work)
    }
    :finish => _ = @begun.swap_remove(id)
    :stop(_) => @halted.add(id)
    else => {}
  }

  true
}

// Returns the position that the board says to move it to, or none if it refuses.
fn World.take_valve(edit self, operator: Str, tag: Tag, permit: Int?) -> Position? {
  move = @board.take_valve(tag, permit.map(id => "{id}"), person(operator)) catch _ { return none }
  expect not @errands.any(errand => errand.tag == tag)
  move.position
}

fn World.submit(edit self, plan: Plan) {
  is_opposed = @live.any(id => {
    other = @submitted[id]
    plan.close.any(tag => other.open.has(tag)) or plan.open.any(tag => other.close.has(tag))
  })

  id = @submitted.size
  @board.add_permit("{id}", Permit("work", plan, signed("pia"))) catch _ {
    // The only other reasons to refuse are a failed valve, and one that an ended permit has left.
    expect is_opposed or (plan.close + plan.open).any(tag => {
      @failed.has(tag) or (@board.held_valve(tag) is not none and not @is_relied_on(tag))
    })

    return
  }

  expect not is_opposed and not plan.tags().any(tag => @failed.has(tag))
  @submitted.push(plan)
  @live.push(id)
}

// The operators try the vents first, and stop after `count` valves.
fn World.operate(edit self, id: Int, count: Int) {
  plan = copy @submitted[id]
  var moved = 0
  for tag in plan.open + plan.close + plan.open {
    if moved == count { return }
    position = @take_valve("ola", tag, id) else continue
    expect (position is :closed) == plan.close.has(tag)
    @positions[tag] = position
    expect @sign_step(id, :set(Sighting { tag, position }), "ola")
    expect @sign_step(id, :verify(Sighting { tag, position }), "vera") == not @failed.has(tag)
    @expect_no_harm()
    moved += 1
  }
}

fn World.end(edit self, id: Int) {
  if not @sign_step(id, :cancel, "pia") {
    if @halted.has(id) { @repair(id) }
    expect @sign_step(id, :issue(person("dag")), "astrid") and @sign_step(id, :accept, "dag")
    expect @sign_step(id, :finish, "dag")
  }

  @note_end(id)
}

fn World.list(self, id: Int) -> List<HeldValve> {
  @board.restoration("{id}")?.safe_to_restore else panic("no such permit")
}

fn World.note_end(edit self, id: Int) {
  @live.retain(other => other != id)
  listed = @list(id).map(valve => valve.tag)
  @unrestored[id] = listed.filter(tag => not @told_to_restore.has(tag))
  @told_to_restore.extend(listed)
  expect @holdings().all(holding => holding.1 == @told_to_restore.has(holding.0))
}

fn World.note_restored(edit self, tag: Tag) {
  _ = @told_to_restore.swap_remove(tag)
  for id in @unrestored.keys() { @unrestored[id].retain(other => other != tag) }
  @expect_whole_lists()
}

// Each list still has all that its permit's end released, in the same order. Anything else is there
// for the sake of a valve that the plan has now.
fn World.expect_whole_lists(self) {
  for id, unrestored in @unrestored {
    (listed, planned) = (@list(id), @submitted[id].tags())
    expect listed.map(valve => valve.tag).filter(tag => unrestored.has(tag)) == unrestored
    for valve in listed.filter(valve => not unrestored.has(valve.tag)) {
      expect planned.has(valve.tag)
        or valve.waits_for.any(tag => planned.has(tag))
        or listed.any(other => other.waits_for.has(valve.tag))
    }
  }
}

// An operator tries to restore a valve, whether or not it has been listed.
fn World.restore(edit self, tag: Tag) -> Bool {
  position = @take_valve("ola", tag, none) else return false
  expect position == @normal(tag)
  @board.restore(tag, position, person("ola"))
  expect not @is_relied_on(tag)
  @positions[tag] = @normal(tag)
  @note_restored(tag)
  @expect_no_harm()
  true
}

fn World.set_out(edit self, operator: Str, tag: Tag, permit: Int?) {
  position = @take_valve(operator, tag, permit) else return
  @errands.push(Errand { operator, tag, position, permit })
}

// The operator moves the valve, whatever has happened meanwhile, and only then tells the board.
fn World.arrive(edit self, errand: Errand) {
  Errand { operator, tag, position, permit } = errand
  @positions[tag] = position
  @expect_no_harm()
  if permit is some(id) {
    is_wanted = @live.has(id)
      and @permit(id).settings.get(tag)?.verified is none
      and (position is :closed
        or @submitted[id].close.all(
          barrier => @permit(id).settings.get(barrier)?.verified is not none
        ))
    expect @sign_step(id, :set(Sighting { tag, position }), operator) == is_wanted
    if not is_wanted {
      _ = @board.give_back(tag, person(operator), may_end_any_take: false)
    }
  } else {
    @board.restore(tag, position, person(operator))
    @note_restored(tag)
  }
}

// Two slow operators come and go, and a third verifies valves whether or not they have them.
fn World.run_errands(edit self, edit rng: random.Rng) {
  (operator, released) = (if rng.below(2) == 0 { "siv" } else { "tor" }, @told_to_restore.keys())
  match rng.below(8) {
    0..=3 if not @live.is_empty() => {
      id = @live[rng.below(@live.size)]
      listed = @submitted[id].tags()
      tag = listed[rng.below(listed.size)]
      @set_out(operator, tag, id)
      _ = @sign_step(id, :verify(Sighting { tag, position: @position(tag) }), "vera")
    }
    4 if not released.is_empty() => @set_out(operator, released[rng.below(released.size)], none)
    5 | 6 if not @errands.is_empty() => @arrive(@errands.swap_remove(rng.below(@errands.size)))
    else => @restore_what_is_allowed()
  }
}

fn World.report(edit self, tag: Tag) {
  _ = @board.report_failure(tag, Failure { reason: "Leaking", reported: signed("vera", @now) })
  @failed.add(tag)
  for id in @live.filter(id => @submitted[id].tags().has(tag)) {
    @halted.add(id)
    @unset.add((id, tag))
  }
}

fn World.clear_failures(edit self) {
  for tag in @failed { _ = @board.clear_failure(tag) }
  @failed = Set()
}

// However it was stopped, a permit can be isolated again.
fn World.repair(edit self, id: Int) {
  while @errands.pop() is some(errand) { @arrive(errand) }
  @clear_failures()
  @operate(id, @submitted[id].tags().size)
}

fn World.transfer(edit self, from: Int, to: Int) {
  transfer = Transfer { from: "{from}", to: "{to}", reason: "Long repair" }
  @board.transfer(transfer, signed("astrid", @now)) catch _ { return }
  if @begun.swap_remove(from) is some(work) { @begun.get_or_insert(to, []).extend(work) }
  @halted.add(to)
  @note_end(from)
}

// What's held, whether it's released, who has it, and what it waits for.
fn World.holdings(self) -> List<(Tag, Bool, Text?, List<Tag>)> {
  valves = @board.held_valves(none, "", 100).items
  valves.map(valve => (valve.tag, valve.is_released, valve.taken_by, valve.waits_for))
}

fn World.raise_alarms(edit self, edit rng: random.Rng) {
  if @live.is_empty() { return }
  (id, holdings) = (@live[rng.below(@live.size)], @holdings())
  listed = @submitted[id].tags()
  match rng.below(12) {
    0 => @report(listed[rng.below(listed.size)])
    1 => _ = @sign_step(id, :stop("Gas"), "ola")
    2 | 3 => @clear_failures()
    4 | 5 => {
      for to in copy @live { @transfer(id, to) }
      return
    }
    else => {}
  }

  expect @holdings() == holdings
}

// The pipes become whatever the board accepts, and it has to have a reason for what it refuses.
fn World.revise(edit self, edit rng: random.Rng) {
  (drawing, holdings) = (revised(@piping, edit rng), @holdings())
  held = holdings.map(holding => holding.0).sorted()
  changed = held.filter(tag => meaning(drawing, tag) != meaning(@piping, tag))
  unsafe = @live.filter(id => not is_safe(drawing, @submitted[id])).map(id => "{id}").sorted()
  @board.replace_piping(drawing) catch refusal {
    if not changed.is_empty() {
      expect refusal == :piping_in_use(changed)
      return
    }

    :piping_exposes(exposed) = refusal else panic("no held valve has changed")
    expect exposed.permits == unsafe and unsafe.size + exposed.vents.size > 0
    for vent in drawing.vents.filter(vent => exposed.vents.has(vent.tag)) {
      waiting = holdings.filter(holding => holding.3.has(vent.tag)).map(holding => holding.0)
      expect @board.held_valve(vent.tag)?.held == :open
      expect is_cut_off(@piping, waiting, vent) and not is_cut_off(drawing, waiting, vent)
    }

    return
  }

  expect changed == [] and unsafe == [] and @holdings() == holdings
  @positions.retain((tag, _) => held.has(tag))
  @plans.retain(plan => plan.tags().all(tag => drawing.tags().has(tag)) and is_safe(drawing, plan))
  if @plans.size < 3 { @plans.extend(random_sound_plans(drawing, edit rng)) }
  @piping = drawing
}

fn is_cut_off(piping: Piping, closed: [Tag], vent: Vent) -> Bool {
  piping.sources.all(
    source => fewest_closed(piping.valves, closed, source.section, vent.section) != 0
  )
}

// The second round finds the valves that waited for a vent in the first.
fn World.restore_what_is_allowed(edit self) {
  for tag in @piping.tags() + @piping.tags() { _ = @restore(tag) }
}

// Every valve on the list can be restored, in the order that it's given.
fn World.follow_list(edit self, id: Int) {
  if not @errands.is_empty() { return @restore_what_is_allowed() }
  for valve in @list(id) { expect @restore(valve.tag) }
}

// So can every valve on the pages of released ones, which leave none out.
fn World.follow_pages(edit self, limit: Int) {
  if not @errands.is_empty() { return @restore_what_is_allowed() }
  var page = @board.held_valves(true, "", limit), listed = copy page.items
  while page.next is some(cursor) {
    page = @board.held_valves(true, cursor, limit)
    listed.extend(page.items)
  }

  for valve in listed { expect @restore(valve.tag) }
  expect @told_to_restore.is_empty()
}

// Whom the board would say to call back, if this valve were reported now.
fn World.call_back(self, tag: Tag) -> List<Text> {
  var board = copy @board
  _ = board.report_failure(tag, Failure { reason: "Leaking", reported: signed("vera", @now) })
  failure = board.failed_valves("", 100).items.first_where(failure => failure.tag == tag)
  failure?.call_back else panic("it has just failed")
}

// Whether the rules have this errand's operator called back when the valve fails.
fn World.is_behind(self, errand: Errand, tag: Tag) -> Bool {
  id = errand.permit else return false
  plans = @live.map(live => @submitted[live]).filter(plan => plan.open.has(errand.tag))
  errand.position is :open
    and ((plans + [@submitted[id]]).any(plan => plan.close.has(tag))
      or @holdings().any(holding => holding.0 == tag and holding.3.has(errand.tag)))
}

// An operator who's on the way to open a vent is called back for any valve whose leak would reach
// it, and nobody is called back without a reason.
fn World.expect_call_backs(self) {
  if not @errands.any(errand => errand.position is :open) { return }
  closed = @piping.valves.map(valve => valve.tag).filter(tag => @position(tag) is :closed)
  for tag in @piping.tags() {
    (names, others) = (@call_back(tag), closed.filter(other => other != tag))
    for errand in @errands.filter(errand => errand.position is :open) {
      vent = @piping.vents.first_where(vent => vent.tag == errand.tag) else continue
      expect is_cut_off(@piping, others, vent) or names.has(errand.operator)
    }

    behind = @errands.filter(errand => @is_behind(errand, tag))
    expect names == Set.of(behind.map(errand => errand.operator)).keys().sorted()
  }
}

fn World.expect_no_harm(self) {
  valves = @piping.valves
  closed = valves.map(valve => valve.tag).filter(tag => @position(tag) is :closed)
  open_vents = @piping.vents.filter(vent => @position(vent.tag) is :open)
  for vent in open_vents {
    for source in @piping.sources {
      expect fewest_closed(valves, closed, source.section, vent.section) != 0
    }
  }

  for tag in @told_to_restore { expect not @is_relied_on(tag) }
  for errand in @errands {
    expect @board.held_valve(errand.tag)?.taken_by == errand.operator
  }

  for id, work in @begun {
    expect @live.has(id) and work.all(section => @submitted[id].work.has(section))
  }

  for id in @live {
    (plan, status) = (@submitted[id], @permit(id).status(@now))
    if status is :isolating { continue }
    if status is :working {
      expect not @halted.has(id)
      expect not plan.tags().any(tag => @failed.has(tag) or @unset.has((id, tag)))
    }

    for section in plan.work {
      for source in @piping.sources {
        count = fewest_closed(valves, closed, source.section, section) else {
          expect @has_revisions  // Only a revision leaves sections with no pipe between them.
          continue
        }

        expect count >= max(plan.required_closed, source.required_closed)
      }

      expect open_vents.any(vent => fewest_closed(valves, closed, vent.section, section) == 0)
    }
  }
}

fn World.play_a_turn(edit self, edit rng: random.Rng) {
  id = if @live.is_empty() { none } else { some(@live[rng.below(@live.size)]) }
  match (rng.below(10), id) {
    (0 | 1, _) | (_, none) if rng.below(2) == 0 and not @plans.is_empty() =>
      @submit(copy @plans[rng.below(@plans.size)])
    (2 | 3 | 4, some(live)) => @operate(live, 1 + rng.below(4))
    (5, some(live)) =>
      _ = @sign_step(live, :issue(person("dag")), "astrid") and @sign_step(live, :accept, "dag")
    (6, some(live)) => @end(live)
    (7, _) if not @submitted.is_empty() => @follow_list(rng.below(@submitted.size))
    (8, _) => @now += 7h
    (9, _) if rng.below(3) == 0 => @follow_pages(1 + rng.below(4))
    else => {
      tags = @piping.tags()
      _ = @restore(tags[rng.below(tags.size)])
    }
  }
}

// Loads the piping, takes random turns, and then ends all work and restores what's listed.
fn World.run(edit self, turns: Size, edit rng: random.Rng) {
  @board.replace_piping(@piping)
  for _ in 0..turns {
    @play_a_turn(edit rng)
    if @has_slow_operators { @run_errands(edit rng) }
    if @has_reports { @raise_alarms(edit rng) }
    if @has_revisions and rng.below(3) == 0 { @revise(edit rng) }
    @expect_no_harm()
    if @has_reports { @expect_call_backs() }
  }

  for id in copy @live { @end(id) }
  while @errands.pop() is some(errand) { @arrive(errand) }
  for tag in @piping.tags() {
    expect @position(tag) == @normal(tag) or @told_to_restore.has(tag)
  }

  for id in 0..@submitted.size { @follow_list(id) }
  for tag in @piping.tags() {
    expect @position(tag) == @normal(tag) and @board.held_valve(tag) is none
  }
}

fn each_world() -> World {
  World { has_slow_operators: each(false, true), has_reports: each(false, true) }
}

test "no order of work exposes a crew or a vent, and every valve comes back" (seed: u32) {
  var world = each_world(), rng = random.new(seed)
  world.run(60, edit rng)
}

// The second drawing uses the first one's tags for other valves, and the old permits are still
// there.
test "that holds on random drawings too, one after another on the same board" (seed: u32) {
  var world = each_world(), rng = random.new(seed)
  for _ in 0..2 {
    world.plans = []
    while world.plans.size < 3 {
      world.piping = random_piping(edit rng)
      world.plans = random_sound_plans(world.piping, edit rng)
    }

    world.positions = Map()
    world.run(50, edit rng)
  }
}

test "that holds while the drawing is revised under the permits" (seed: u32) {
  set_time_limit(120s)
  var world = World { ..each_world(), has_revisions: true }, rng = random.new(seed)
  world.run(80, edit rng)
}

// The days above seldom keep an operator on the way for this long.
test "whoever comes to protect a vent, the operator who's opening it is called back" (seed: u32) {
  var world = World { has_slow_operators: true, has_reports: true }, rng = random.new(seed)
  world.board.replace_piping(world.piping)
  for _ in 0..12 {
    if world.live.size < 1 + rng.below(3) { world.submit(sound_plans[rng.below(3)]) }
    if world.live.is_empty() { break }
    id = world.live[rng.below(world.live.size)]
    match rng.below(4) {
      0 => world.end(id)
      1 => world.restore_what_is_allowed()
      else => {
        world.operate(id, 1)
        world.set_out("siv", "D4", id)
      }
    }

    world.expect_call_backs()
  }
}

// An isolation plan, and whether it makes its work safe. A plan has to do that by itself: it gets
// no credit for a valve that another permit holds, since that permit may end first.
part proofs/plans

import json { Json }
import ./piping { Piping, Position, Section, Source, Tag, Valve, ValveCount, all_differ, repeats }
import ./tracing { Network, Path, Trace, Walk, crossed, falls_short, leads }

// `close` and `open` may each name valves and vents. `required_closed` can raise the number of
// closed valves that each source requires, as for hot work, and can't lower it.
pub data Plan {
  work: List<Section>,
  close: List<Tag>,
  open: List<Tag>,
  required_closed: ValveCount = 1,
}
  where 1 <= work.size <= 200, "must name 1 to 200 sections to work on",
    close.size <= 200 and open.size <= 200, "may close at most 200 valves, and open at most 200"

pub Plan is Json

pub fn Plan.tags(self) -> List<Tag> { @close + @open }

// The position that the plan demands of one of its `tags`.
pub fn Plan.position_of(self, tag: Tag) -> Position {
  if @close.has(tag) { :closed } else { :open }
}

// Whether the plan wants the valve in this position. A sound plan lists no valve both ways.
pub spec fn Plan.demands(self, tag: Tag, position: Position) -> Bool {
  match position {
    :closed => @close.has(tag)
    :open => @open.has(tag) and not @close.has(tag)
  }
}

// Whether it has all of the other's work, and asks for at least as many closed valves.
pub fn Plan.covers(self, other: Plan) -> Bool {
  other.work.all(section => @work.has(section)) and @required_closed >= other.required_closed
}

pub data Names { names: List<Text> }

// Everything that pressure reaches, and one path by which it gets to the first of those.
pub data Leak { names: List<Text>, example: Path }

pub type Problem =
  | unknown_sections(Names)
  | unknown_tags(Names)
  | repeated_tags(Names)
  | work_not_isolated(Leak)
  | opened_to_pressure(Leak)
  | work_not_drained(Names)

pub Problem is Json { tag = :member("kind") }

// Every path from a pressure source to the work crosses the required number of closed valves.
pub spec fn Plan.isolates(self, piping: Piping) -> Bool {
  every section in @work {
    every source in piping.sources {
      every walk: Walk {
        if leads(piping.valves, source.section, walk.path, section) {
          crossed(walk.path, @close) >= max(source.required_closed, @required_closed)
        }
      }
    }
  }
}

// Every path from a pressure source to this section crosses a closed valve. One is enough for what
// is opened, so that a plan can bleed the pipe between two closed valves.
spec fn Plan.cuts_off(self, piping: Piping, section: Section) -> Bool {
  every source in piping.sources {
    every walk: Walk {
      if leads(piping.valves, source.section, walk.path, section) {
        crossed(walk.path, @close) >= 1
      }
    }
  }
}

pub spec fn Plan.opens_nothing_to_pressure(self, piping: Piping) -> Bool {
  (every vent in piping.vents { not @open.has(vent.tag) or @cuts_off(piping, vent.section) })
    and every valve in piping.valves { not @open.has(valve.tag) or @cuts_off(piping, valve.from) }
}

// Each work section has a path to an open vent, on which the plan keeps every valve open.
pub spec fn Plan.drains(self, piping: Piping) -> Bool {
  every section in @work {
    any vent in piping.vents {
      @open.has(vent.tag) and any walk: Walk {
        leads(piping.valves.filter(valve => @open.has(valve.tag)), vent.section, walk.path, section)
      }
    }
  }
}

// Everything that it names is in the piping, and no valve is listed twice.
spec fn Plan.is_well_named(self, piping: Piping) -> Bool {
  (every section in @work { piping.sections.has(section) })
    and (every tag in @close + @open { piping.has_tag(tag) })
    and all_differ(@close + @open)
}

pub spec fn Plan.is_sound(self, piping: Piping) -> Bool {
  opaque

  @is_well_named(piping)
    and @isolates(piping)
    and @opens_nothing_to_pressure(piping)
    and @drains(piping)
}

pub proof fn sound_plan_is_definite(plan: Plan, piping: Piping) {
  require plan.is_sound(piping)

  claim every tag in plan.open { not plan.close.has(tag) }
}

// A drawing that's ready to have any number of plans checked on it.
pub type Survey {
  pub readonly piping: read Piping,
  pub readonly network: Network,
  sections: Set<Section>,
  tags: Set<Tag>,
}
  claim identical(@network.valves, @piping.valves) and identical(@network.sources, @piping.sources)
  claim every section: Section { @sections.has(section) == @piping.sections.has(section) }
  claim every tag: Tag { @tags.has(tag) == @piping.has_tag(tag) }

pub fn Survey.new(piping: Piping) -> Survey {
  claim identical(result.piping, piping)

  network = Network(piping.valves, piping.sources)
  Survey { piping, network, sections: Set.of(piping.sections), tags: Set.of(piping.tags()) }
}

pub fn Plan.problems(self, piping: Piping) -> List<Problem> {
  claim result.is_empty() == @is_sound(piping)

  @problems_in(Survey(piping))
}

// Returns what's wrong with the plan. A slip in its names is reported alone, since a trace of such
// a plan would mislead.
pub fn Plan.problems_in(self, survey: Survey) -> List<Problem> {
  claim result.is_empty() == @is_sound(survey.piping)

  var problems = @naming_problems(survey)
  if not problems.is_empty() { return problems }
  if @leak_to_work(survey) is some(leak) { problems.push(:work_not_isolated(leak)) }
  if @leak_to_opened(survey) is some(leak) { problems.push(:opened_to_pressure(leak)) }

  undrained = @undrained(survey.piping)
  if not undrained.is_empty() { problems.push(:work_not_drained(Names { names: undrained })) }
  problems
}

fn Plan.naming_problems(self, survey: Survey) -> List<Problem> {
  claim result.is_empty() == @is_well_named(survey.piping)

  var problems = List<Problem>()
  strays = @work.filter(section => not survey.sections.has(section))
  if not strays.is_empty() { problems.push(:unknown_sections(Names { names: strays })) }

  unknown = @tags().filter(tag => not survey.tags.has(tag))
  if not unknown.is_empty() { problems.push(:unknown_tags(Names { names: unknown })) }

  repeated = repeats(@tags())
  if not repeated.is_empty() { problems.push(:repeated_tags(Names { names: repeated })) }
  problems
}

fn Plan.leak_to_work(self, survey: Survey) -> Leak? {
  claim (result is none) == @isolates(survey.piping)

  trace = survey.network.follow(@close, at_least: @required_closed)
  exposed = @work.filter(section => trace.reaches(section))
  first = try exposed.first()
  Leak { names: exposed, example: trace.path_to(first) }
}

fn Plan.leak_to_opened(self, survey: Survey) -> Leak? {
  claim (result is none) == @opens_nothing_to_pressure(survey.piping)

  trace = survey.network.follow(@close, at_most: 1)
  (piping, opened) = (survey.piping, Set.of(@open))
  vents = piping.vents.filter(vent => opened.has(vent.tag) and trace.reaches(vent.section))

  // An open valve has the same pressure on both sides, so either will do.
  valves = piping.valves.filter(valve => opened.has(valve.tag) and trace.reaches(valve.from))
  first = try (vents.first()?.section else valves.first()?.from)
  names = vents.map(vent => vent.tag) + valves.map(valve => valve.tag)
  Leak { names, example: trace.path_to(first) }
}

// Traces back from the open vents, as if they were sources, through only the valves that the plan
// keeps open. Another permit could close any other.
fn Plan.undrained(self, piping: Piping) -> List<Section> {
  claim result.is_empty() == @drains(piping)

  opened = Set.of(@open)
  outlets = piping.vents
    .filter(vent => opened.has(vent.tag))
    .map(vent => Source { section: vent.section, required_closed: 1 })

  valves = piping.valves.filter(valve => opened.has(valve.tag))
  network = Network(valves, outlets)
  trace = network.follow([])
  proof drains_where_traced(self, piping, network)
  @work.filter(section => not trace.reaches(section))
}

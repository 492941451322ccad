// Follows pressure from its sources along every path through the valves. A valve that isn't named
// as closed counts as open, whatever its normal position, since anyone might open it.
part proofs/tracing

import json { Json }
import ./piping { Section, Source, Tag, Valve }

// Whether the valves of `path`, in order, lead from `start` to `end`. A path may double back.
pub spec fn leads(valves: [Valve], start: Section, path: [Valve], end: Section) -> Bool {
  last = path.last() else return start == end
  earlier = path[..path.size - 1]
  valves.has(last)
    and ((last.to == end and leads(valves, start, earlier, last.from))
      or (last.from == end and leads(valves, start, earlier, last.to)))
}

pub spec fn crossed(path: [Valve], closed: [Tag]) -> Int {
  path.count(valve => closed.has(valve.tag))
}

// Lets a claim range over paths of any length, and not only those that would fit in memory.
pub spec data Walk { path: List<Valve> }

// Whether some path from a source to the section is at least `missing` closed valves short of what
// that source requires.
pub spec fn falls_short(
  valves: [Valve],
  closed: [Tag],
  sources: [Source],
  section: Section,
  missing: Int,
) -> Bool {
  any source in sources {
    any walk: Walk {
      leads(valves, source.section, walk.path, section)
        and crossed(walk.path, closed) + missing <= source.required_closed
    }
  }
}

pub type Trace {
  // How many more closed valves a section needs, on its worst path from a source.
  shortfalls: Map<Section, Size> = Map(),

  // The last valve of that path.
  entries: Map<Section, Valve> = Map(),
}

fn Trace.shortfall(self, section: Section) -> Size { @shortfalls.get(section) else 0 }

pub fn Trace.reaches(self, section: Section) -> Bool { @shortfall(section) > 0 }

pub data Path is Json { source: Section, valves: List<Tag>, closed: Int, required_closed: Int }

// For a section that's reached, returns a path to it which has too few closed valves.
pub fn Trace.path_to(self, section: Section) -> Path {
  var at = section, valves = List<Tag>()
  while @entries.get(at) is some(valve) {
    valves.push(valve.tag)
    at = far_side(valve, at)
  }

  required_closed = @shortfall(at)
  closed = required_closed - @shortfall(section)
  Path { source: at, valves: valves.reversed(), closed, required_closed }
}

// A breadth-first search, which visits a section again if it finds a worse path to it. That can
// happen only as many times as a source requires closed valves.
pub fn follow(valves: [Valve], closed: [Tag], sources: [Source]) -> Trace {
  claim every section: Section {
    result.reaches(section) == falls_short(valves, closed, sources, section, 1)
  }

  var trace = Trace {}, queue = Deque<Section>()
  for done, source in sources {
    invariant trace.starts_from(sources[..done])
    invariant trace.is_real(valves, closed, sources)
    invariant every section: Section { trace.shortfall(section) == 0 or queue.has(section) }

    if source.required_closed > trace.shortfall(source.section) {
      proof shown_by(valves, closed, sources, source.section, source.required_closed, source, Walk {
        path: [],
      })

      trace.shortfalls[source.section] = source.required_closed
      queue.push_back(source.section)
    }
  }

  (links, shut) = (links_of(valves), Set.of(closed))
  while queue.pop_front() is some(section) {
    invariant trace.starts_from(sources)
    invariant trace.is_real(valves, closed, sources)
    invariant every other: Section { trace.is_settled(valves, closed, other) or queue.has(other) }

    spec before = trace
    indexes = links.get(section) else []
    for done, index in indexes {
      invariant trace.starts_from(sources)
      invariant trace.is_real(valves, closed, sources)
      invariant trace.shortfall(section) == before.shortfall(section)
      invariant every k in 0..done { trace.has_passed(valves[indexes[k]], closed, section) }
      invariant every other: Section {
        other == section or trace.is_settled(valves, closed, other) or queue.has(other)
      }

      valve = valves[index]
      neighbor = far_side(valve, section)
      passed_on = trace.shortfall(section) - if shut.has(valve.tag) { 1 } else { 0 }
      if passed_on > trace.shortfall(neighbor) {
        proof one_valve_further(valves, closed, sources, section, trace.shortfall(section), valve)
        trace.shortfalls[neighbor] = passed_on
        trace.entries[neighbor] = valve
        queue.push_back(neighbor)
      }
    }
  }

  proof finds_every_path(trace, valves, closed, sources)
  trace
}

fn far_side(valve: Valve, section: Section) -> Section {
  if valve.from == section { valve.to } else { valve.from }
}

// For each section, the indexes of the valves that touch it.
fn links_of(valves: [Valve]) -> Map<Section, List<Size>> {
  claim lists_links(result, valves, valves.size)

  var links = Map<Section, List<Size>>()
  for index, valve in valves {
    invariant lists_links(links, valves, index)

    links.get_or_insert(valve.from, []).push(index)
    links.get_or_insert(valve.to, []).push(index)
  }

  links
}

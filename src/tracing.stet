// Follows pressure from its sources along every path through the valves. A valve that isn't named
// as closed counts as open, whatever its normal position, since anyone might open it.
part proofs/tracing

import json { Json }
import ./piping { Section, Source, Tag, Valve, ValveCount }

// Whether the valves of `path`, in order, lead from `start` to `end`. A path may double back.
pub spec fn leads(valves: [Valve], start: Section, path: [Valve], end: Section) -> Bool {
  last = path.last() else return start == end
  earlier = path[..path.size - 1]
  valves.has(last)
    and ((last.to == end and leads(valves, start, earlier, last.from))
      or (last.from == end and leads(valves, start, earlier, last.to)))
}

pub spec fn crossed(path: [Valve], closed: [Tag]) -> Int {
  path.count(valve => closed.has(valve.tag))
}

// Lets a claim range over paths of any length, and not only those that would fit in memory.
pub spec data Walk { path: List<Valve> }

// Whether some path from a source to the section is at least `missing` closed valves short of what
// that source requires.
pub spec fn falls_short(
  valves: [Valve],
  closed: [Tag],
  sources: [Source],
  section: Section,
  missing: Int,
) -> Bool {
  any source in sources {
    any walk: Walk {
      leads(valves, source.section, walk.path, section)
        and crossed(walk.path, closed) + missing <= source.required_closed
    }
  }
}

// The valves and sources, with a number for each section. A new drawing is traced for every live
// permit and open vent, so a trace goes by those numbers and doesn't look up names.
pub type Network {
  pub readonly valves: [Valve],
  pub readonly sources: [Source],
  names: List<Section>,
  numbers: Map<Section, Size>,
  starts: List<Size>,            // Each source's section.
  ends: List<(Size, Size)>,      // Each valve's sections.
  links: List<List<Size>>,       // For each section, the indexes of the valves that touch it.
  tagged: Map<Tag, List<Size>>,  // The same for each tag.
}
  claim is_numbering(@numbers, @names)
  claim @starts.size == @sources.size
    and every i, source in @sources { @numbers.get(source.section) == @starts[i] }

  claim @ends.size == @valves.size and every i, valve in @valves {
    @numbers.get(valve.from) == @ends[i].0 and @numbers.get(valve.to) == @ends[i].1
  }

  claim @links.size == @names.size and lists_links(@links, @ends, @ends.size)
  claim lists_tags(@tagged, @valves, @valves.size)

pub spec fn Network.sources_within(self, at_least: ValveCount, at_most: ValveCount) -> [Source] {
  @sources.map(source => {
    Source { ..source, required_closed: min(max(source.required_closed, at_least), at_most) }
  })
}

pub fn Network.new(valves: [Valve], sources: [Source]) -> Network {
  claim identical(result.valves, valves) and identical(result.sources, sources)

  named = sources.map(source => source.section)
    + valves.map(valve => valve.from)
    + valves.map(valve => valve.to)

  names = Set.of(named).keys()
  numbers = numbers_of(names)
  starts = sources.map(source => numbers[source.section])
  ends = valves.map(valve => (numbers[valve.from], numbers[valve.to]))
  links = links_of(ends, names.size)
  Network { valves, sources, names, numbers, starts, ends, links, tagged: by_tag(valves) }
}

fn numbers_of(names: [Section]) -> Map<Section, Size> {
  proved require piping.all_differ(names)

  claim is_numbering(result, names)

  var numbers = Map<Section, Size>()
  for number, name in names { numbers[name] = number }

  numbers
}

fn links_of(ends: [(Size, Size)], sections: Size) -> List<List<Size>> {
  claim result.size == sections and lists_links(result, ends, ends.size)

  var links = List.filled(sections, List<Size>())
  for index, (from, to) in ends {
    links[from].push(index)
    links[to].push(index)
  }

  links
}

fn by_tag(valves: [Valve]) -> Map<Tag, List<Size>> {
  claim lists_tags(result, valves, valves.size)

  var tagged = Map<Tag, List<Size>>()
  for index, valve in valves {
    invariant lists_tags(tagged, valves, index)

    tagged.get_or_insert(valve.tag, []).push(index)
  }

  tagged
}

// For each valve, whether it's one of these.
fn Network.marks(self, tags: [Tag]) -> List<Bool> {
  claim result.size == @valves.size
    and every i, valve in @valves { result[i] == tags.has(valve.tag) }

  var marks = List.filled(@valves.size, false)
  for done, tag in tags {
    invariant every i, valve in @valves { marks[i] == tags[..done].has(valve.tag) }

    indexes = @tagged.get(tag) else []
    for marked, index in indexes {
      invariant every i, valve in @valves {
        marks[i] == (tags[..done].has(valve.tag) or indexes[..marked].has(i))
      }

      marks[index] = true
    }
  }

  marks
}

fn Network.far_end(self, index: Size, number: Size) -> Size {
  (from, to) = @ends[index]
  if from == number { to } else { from }
}

pub type Trace {
  network: read Network,

  // How many more closed valves each section needs, on its worst path from a source.
  shortfalls: List<Size>,

  // The index of that path's last valve.
  entries: List<Size?>,
}
  claim @shortfalls.size == @network.names.size

fn Trace.shortfall(self, section: Section) -> Size {
  if @network.numbers.get(section) is some(number) { @shortfalls[number] } else { 0 }
}

pub fn Trace.reaches(self, section: Section) -> Bool { @shortfall(section) > 0 }

pub data Path is Json { source: Section, valves: List<Tag>, closed: Int, required_closed: Int }

// For a section that's reached, returns a path to it which has too few closed valves.
pub fn Trace.path_to(self, section: Section) -> Path {
  end = @network.numbers.get(section) else panic("a section that's reached has a number")
  var at = end, valves = List<Tag>()
  while @entries[at] is some(index) {
    valves.push(@network.valves[index].tag)
    at = @network.far_end(index, at)
  }

  required_closed = @shortfalls[at]
  closed = required_closed - @shortfalls[end]
  Path { source: @network.names[at], valves: valves.reversed(), closed, required_closed }
}

// A breadth-first search, which visits a section again if it finds a worse path to it. That can
// happen only as many times as a source requires closed valves. Each source's requirement is raised
// to `at_least`, and lowered to `at_most`.
pub fn Network.follow(
  self,
  closed: [Tag],
  at_least: ValveCount = 1,
  at_most: ValveCount = 9,
) -> Trace {
  from self

  claim every section: Section {
    result.reaches(section)
      == falls_short(@valves, closed, @sources_within(at_least, at_most), section, 1)
  }

  spec (valves, sources) = (@valves, @sources_within(at_least, at_most))
  var queue = Deque<Size>()
  var trace = Trace {
    network: self,
    shortfalls: List.filled(@names.size, Size(0)),
    entries: List<Size?>.filled(@names.size, none),
  }

  for done, start in @starts {
    invariant trace.is_of(self) and every number in queue { number < @names.size }
    invariant trace.starts_from(sources[..done])
    invariant trace.is_real(valves, closed, sources)
    invariant every number in 0..@names.size { trace.shortfalls[number] == 0 or queue.has(number) }

    required = min(max(@sources[done].required_closed, at_least), at_most)
    if required > trace.shortfalls[start] {
      proof shown_by(valves, closed, sources, @names[start], required, sources[done], Walk {
        path: [],
      })

      trace.shortfalls[start] = required
      queue.push_back(start)
    }
  }

  shut = @marks(closed)
  while queue.pop_front() is some(number) {
    invariant trace.is_of(self) and every other in queue { other < @names.size }
    invariant trace.starts_from(sources)
    invariant trace.is_real(valves, closed, sources)
    invariant every other in 0..@names.size {
      trace.is_settled(valves, closed, @names[other]) or queue.has(other)
    }

    spec (section, missing) = (@names[number], trace.shortfalls[number])
    indexes = @links[number]
    for done, index in indexes {
      invariant trace.is_of(self) and every other in queue { other < @names.size }
      invariant trace.starts_from(sources)
      invariant trace.is_real(valves, closed, sources)
      invariant trace.shortfalls[number] == missing
      invariant every k in 0..done { trace.has_passed(valves[indexes[k]], closed, section) }
      invariant every other in 0..@names.size {
        other == number or trace.is_settled(valves, closed, @names[other]) or queue.has(other)
      }

      neighbor = @far_end(index, number)
      passed_on = trace.shortfalls[number] - if shut[index] { 1 } else { 0 }
      if passed_on > trace.shortfalls[neighbor] {
        proof one_valve_further(valves, closed, sources, section, missing, valves[index])
        trace.shortfalls[neighbor] = passed_on
        trace.entries[neighbor] = index
        queue.push_back(neighbor)
      }
    }
  }

  proof finds_every_path(trace, valves, closed, sources)
  trace
}

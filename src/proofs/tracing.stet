// The proof that `follow` finds every path that's short of closed valves, and no others.
part of tracing

spec fn touches(valve: Valve, section: Section) -> Bool {
  valve.from == section or valve.to == section
}

spec fn far_side(valve: Valve, section: Section) -> Section {
  if valve.from == section { valve.to } else { valve.from }
}

spec fn is_numbering(numbers: Map<Section, Size>, names: [Section]) -> Bool {
  (every number, name in names { numbers.get(name) == number }) and every name: Section {
    if numbers.get(name) is some(number) { number < names.size and names[number] == name }
  }
}

spec fn lists_links(links: [List<Size>], ends: [(Size, Size)], count: Int) -> Bool {
  every number, indexes in links {
    every index: Size {
      indexes.has(index)
        == (index < count
          and index < ends.size
          and (ends[index].0 == number or ends[index].1 == number))
    }
  }
}

spec fn lists_tags(tagged: Map<Tag, List<Size>>, valves: [Valve], count: Int) -> Bool {
  every tag: Tag {
    every index: Size {
      (tagged.get(tag) is some(indexes) and indexes.has(index))
        == (index < count and index < valves.size and valves[index].tag == tag)
    }
  }
}

spec fn Trace.is_of(self, network: Network) -> Bool { identical(@network, network) }

spec fn Trace.starts_from(self, sources: [Source]) -> Bool {
  every source in sources { @shortfall(source.section) >= source.required_closed }
}

// Each shortfall comes from a path that exists.
spec fn Trace.is_real(self, valves: [Valve], closed: [Tag], sources: [Source]) -> Bool {
  every section: Section {
    not @reaches(section) or falls_short(valves, closed, sources, section, @shortfall(section))
  }
}

spec fn Trace.has_passed(self, valve: Valve, closed: [Tag], section: Section) -> Bool {
  @shortfall(far_side(valve, section)) + (if closed.has(valve.tag) { 1 } else { 0 })
    >= @shortfall(section)
}

// The section's shortfall has been passed on to all of its neighbors.
spec fn Trace.is_settled(self, valves: [Valve], closed: [Tag], section: Section) -> Bool {
  every valve in valves {
    not touches(valve, section) or @has_passed(valve, closed, section)
  }
}

proof fn one_valve_further(
  valves: [Valve],
  closed: [Tag],
  sources: [Source],
  section: Section,
  missing: Int,
  valve: Valve,
) {
  require valves.has(valve), touches(valve, section)
  require falls_short(valves, closed, sources, section, missing)

  claim falls_short(
    valves,
    closed,
    sources,
    far_side(valve, section),
    missing - if closed.has(valve.tag) { 1 } else { 0 },
  )

  spec left = missing - if closed.has(valve.tag) { 1 } else { 0 }
  prove every source in sources {
    every walk: Walk {
      if leads(valves, source.section, walk.path, section)
          and crossed(walk.path, closed) + missing <= source.required_closed {
        falls_short(valves, closed, sources, far_side(valve, section), left)
      }
    }
  } by {
    prove (walk.path + [valve])[..walk.path.size] == walk.path
    prove (walk.path + [valve]).last() == valve
    prove leads(valves, source.section, walk.path + [valve], far_side(valve, section))
    prove crossed(walk.path + [valve], closed) == crossed(walk.path, closed) + missing - left
    shown_by(valves, closed, sources, far_side(valve, section), left, source, Walk {
      path: walk.path + [valve],
    })
  }
}

proof fn shown_by(
  valves: [Valve],
  closed: [Tag],
  sources: [Source],
  section: Section,
  missing: Int,
  source: Source,
  walk: Walk,
) {
  require sources.has(source), leads(valves, source.section, walk.path, section)
  require crossed(walk.path, closed) + missing <= source.required_closed

  claim falls_short(valves, closed, sources, section, missing)
}

proof fn finds_every_path(trace: Trace, valves: [Valve], closed: [Tag], sources: [Source]) {
  require trace.starts_from(sources)
  require every section: Section { trace.is_settled(valves, closed, section) }

  claim every section: Section {
    trace.reaches(section) or not falls_short(valves, closed, sources, section, 1)
  }

  prove every start: Section {
    every walk: Walk {
      every end: Section {
        if leads(valves, start, walk.path, end) {
          trace.shortfall(end) + crossed(walk.path, closed) >= trace.shortfall(start)
        }
      }
    }
  } by {
    follows_path(trace, valves, closed, start, walk.path, end)
  }
}

proof fn follows_path(
  trace: Trace,
  valves: [Valve],
  closed: [Tag],
  start: Section,
  path: [Valve],
  end: Section,
) {
  require every section: Section { trace.is_settled(valves, closed, section) }

  claim if leads(valves, start, path, end) {
    trace.shortfall(end) + crossed(path, closed) >= trace.shortfall(start)
  }

  if path.last() is some(last) {
    follows_path(trace, valves, closed, start, path[..path.size - 1], far_side(last, end))
  }
}

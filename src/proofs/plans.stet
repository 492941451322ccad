// Why a trace back from the open vents finds just the sections that a plan drains.
part of plans

spec fn outlet_at(vent: piping.Vent) -> Source {
  Source { section: vent.section, required_closed: 1 }
}

// The network has only the valves that the plan opens, and a source for each vent that it opens.
proof fn drains_where_traced(plan: Plan, piping: Piping, network: Network) {
  require network.valves == piping.valves.filter(valve => plan.open.has(valve.tag))
  require every vent in piping.vents {
    not plan.open.has(vent.tag) or network.sources.has(outlet_at(vent))
  }

  require every outlet in network.sources {
    any vent in piping.vents { plan.open.has(vent.tag) and outlet == outlet_at(vent) }
  }

  claim plan.drains(piping) == every section in plan.work {
    falls_short(network.valves, [], network.sources_within(1, 9), section, 1)
  }

  // A trace keeps each source's requirement within 1 to 9, which leaves an outlet's 1 as it is.
  prove network.sources_within(1, 9) == network.sources

  // With nothing closed, any path from an outlet is short of that one valve.
  prove every vent in piping.vents {
    every section: Section {
      every walk: Walk {
        if plan.open.has(vent.tag) and leads(network.valves, vent.section, walk.path, section) {
          falls_short(network.valves, [], network.sources, section, 1)
        }
      }
    }
  } by {
    prove crossed(walk.path, []) == 0
  }
}

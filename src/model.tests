// A slow, plain reading of the spec, which the tests compare with the real code. It tries every
// path, and calls none of the program's functions.
import ./piping { Piping, Section, Tag, Valve }
import ./plans { Plan }

// The fewest closed valves on any path between two sections, or none if there's no path.
pub fn fewest_closed(valves: [Valve], closed: [Tag], start: Section, end: Section) -> Int? {
  if start == end { return 0 }
  elsewhere = valves.filter(valve => valve.from != start and valve.to != start)
  var counts = List<Int>()
  for valve in valves {
    if (valve.from == start) == (valve.to == start) { continue }
    next = if valve.from == start { valve.to } else { valve.from }
    rest = fewest_closed(elsewhere, closed, next, end) else continue
    counts.push(rest + if closed.has(valve.tag) { 1 } else { 0 })
  }

  counts.min()
}

// Whether a plan whose names are right isolates and drains its work, and opens nothing to pressure.
pub fn is_safe(piping: Piping, plan: Plan) -> Bool {
  open_valves = piping.valves.filter(valve => plan.open.has(valve.tag))
  open_vents = piping.vents.filter(vent => plan.open.has(vent.tag))
  opened = open_vents.map(vent => vent.section)
    + open_valves.map(valve => valve.from)
    + open_valves.map(valve => valve.to)

  is_drained = plan.work.all(section => {
    open_vents.any(vent => fewest_closed(open_valves, [], vent.section, section) is not none)
  })

  is_drained and piping.sources.all(source => {
    required = max(source.required_closed, plan.required_closed)
    opened.all(section => fewest_closed(piping.valves, plan.close, source.section, section) != 0)
      and plan.work.all(section => {
        count = fewest_closed(piping.valves, plan.close, source.section, section) else return true
        count >= required
      })
  })
}

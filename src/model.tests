// A slow, plain reading of the spec, which the tests compare with the real code. It tries every
// path, and calls none of the program's functions.
import ./piping { Section, Tag, Valve }

// The fewest closed valves on any path between two sections, or none if there's no path.
pub fn fewest_closed(valves: [Valve], closed: [Tag], start: Section, end: Section) -> Int? {
  if start == end { return 0 }
  elsewhere = valves.filter(valve => valve.from != start and valve.to != start)
  var counts = List<Int>()
  for valve in valves {
    if (valve.from == start) == (valve.to == start) { continue }
    next = if valve.from == start { valve.to } else { valve.from }
    rest = fewest_closed(elsewhere, closed, next, end) else continue
    counts.push(rest + if closed.has(valve.tag) { 1 } else { 0 })
  }

  counts.min()
}

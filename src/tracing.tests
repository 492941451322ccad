import ./model { fewest_closed }
import ./samples { platform }

const example: piping.Piping = platform()

fn network() -> Network { Network(example.valves, example.sources) }

test "pressure goes round a closed valve, and flows backward" {
  pipes = network()
  trace = pipes.follow(["V-101", "V-102", "V-106"])
  expect trace.reaches("separator_a")
  expect trace.path_to("separator_a")
    == Path { source: "export_line", valves: ["V-104", "V-103"], closed: 0, required_closed: 2 }
}

test "a normally closed valve counts only if it's named" {
  closed: List<Tag> = ["V-201", "V-202", "V-203", "V-204", "V-302"]
  expect network().follow(closed).reaches("separator_b")
  expect not network().follow(closed + ["V-301"]).reaches("separator_b")
}

type Spot = Int where 0 <= it <= 5
type Demand = Int where 1 <= it <= 3
data Link { from: Spot, to: Spot, is_closed: Bool }

test "a trace agrees with trying every path" (links: List<Link>, demands: List<(Spot, Demand)>) {
  var valves = List<Valve>(), closed = List<Tag>()
  for index, link in links.first_items(12) {
    valves.push(Valve { tag: "V{index}", from: "s{link.from}", to: "s{link.to}", normal: :open })
    if link.is_closed { closed.push("V{index}") }
  }

  sources = demands.first_items(3)
    .map(((spot, demand)) => Source { section: "s{spot}", required_closed: demand })

  pipes = Network(valves, sources)
  trace = pipes.follow(closed)
  for spot in 0..=5 {
    section: Section = "s{spot}"
    expect trace.reaches(section) == sources.any(source => {
      fewest_closed(valves, closed, source.section, section) is some(count)
        and count < source.required_closed
    })

    if not trace.reaches(section) { continue }

    // The path that it shows is a real one, and has too few closed valves.
    path = trace.path_to(section)
    on_path = valves.filter(valve => path.valves.has(valve.tag))
    count = path.valves.count(tag => closed.has(tag))
    expect fewest_closed(on_path, closed, path.source, section) == count
    expect count == path.closed and count < path.required_closed
    expect sources.any(
      source => source.section == path.source and source.required_closed == path.required_closed
    )
  }
}

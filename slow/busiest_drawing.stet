// Loads the largest drawing under as many permits as may be live, each with a plan of its own, and
// then with thousands of vents left open behind different valves.
import json
import tasks
import web
import /test/support/client { call, longest_reason, timed, timed_conflict }
import /test/support/crew { muster }
import /test/support/drawing { Plan, Source, Valve, Vent, section, valve, vent }
import /test/support/process { start, stop_cleanly }

const size = 10_000
const tank = section(size - 1)

// The sections are in a line, with every vent at its end. All but the last 200 are sources, which
// require from 1 to 9 closed valves, so that a trace visits sections again and again. Valves that
// join the sources bring the total to one short of the limit, which leaves room for a bypass.
fn piping(vents: Size, has_bypass: Bool = false) -> Text {
  sources = List.filled_by(size - 200, i => {
    Source { section: section(i), required_closed: 1 + 9 * i / (size - 200) }
  })

  var valves = List.filled_by(size - 1, i => {
    Valve { tag: valve(i), from: section(i), to: section(i + 1) }
  })

  for i in 0..size - vents {
    valves.push(Valve {
      tag: valve(size + i),
      from: section(i % 9_700),
      to: section(i % 9_700 + 2),
    })
  }

  if has_bypass {
    valves.push(Valve { tag: "bypass", from: section(0), to: tank })
  }

  json.object()
    .put("sections", List.filled_by(size, i => section(i)))
    .put("sources", sources)
    .put("valves", valves)
    .put("vents", List.filled_by(vents, i => Vent { tag: vent(i), section: tank }))
    .finish()
}

// It closes the nine valves before the tank, and 191 that depend on its number, and opens one group
// of vents.
fn plan_for(number: Int, group: Int) -> Plan {
  barriers = List.filled_by(9, i => valve(size - 2 - i))
  Plan {
    work: List.filled(200, tank),
    close: barriers + List.filled_by(191, i => valve(number + i)),
    open: List.filled_by(200, i => vent(200 * group + i)),
  }
}

// Returns the refusal of the drawing with a bypass.
fn reload(admin: web.Client, when: Str, vents: Size) -> json.Doc {
  _ = timed("load the drawing {when}", admin, "PUT", "/piping", piping(vents))
  timed_conflict("refuse a bypass {when}", admin, "/piping", piping(vents, true), method: "PUT")
}

fn main() {
  server = start()
  crew = muster(piping(200))
  admin = web.Client { ..copy crew.admin, timeout: 1m }

  for number in 0..950 { _ = crew.submit(plan_for(number, 0)) }
  if reload(admin, "under 950 permits", 200).at("permits").items().count() != 950 {
    panic("a permit was missed")
  }

  _ = call(admin, "PUT", "/piping", piping(10_000))
  for group in 1..50 {
    plan = plan_for(group, group)
    id = crew.submit(plan)
    crew.isolate(id, Plan { ..plan, open: [] })
    _ = crew.cancel(id)
  }

  for number in 950..1_000 { _ = crew.submit(plan_for(number, 0)) }
  refused = reload(admin, "under 1,000 permits and 9,800 vents", 10_000)
  if refused.at("permits").items().count() != 1_000 { panic("a permit was missed") }
  if refused.at("vents").items().count() != 9_800 { panic("a vent was missed") }

  // A report waits for a drawing that's being loaded, and then gets through.
  drawing = piping(10_000)
  _ = tasks.map_index(2, i => if i == 0 {
    call(admin, "PUT", "/piping", drawing)
  } else {
    _ = tasks.sleep(1s)
    timed("report meanwhile", crew.setter, "POST", "/valves/{vent(200)}/report", longest_reason())
  })

  stop_cleanly(server, 60s)
}

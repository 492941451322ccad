// Piles up permits on the same valves, and makes the requests that have to go through them all.
import json
import tasks
import /test/support/client { call, longest_reason, timed, timed_conflict }
import /test/support/crew { Crew, application, muster }
import /test/support/drawing { Plan, Source, Valve, Vent, section, valve, vent }
import /test/support/process { start, stop_cleanly }

const tank = section(0)

// A line of sections from the wells to a tank, which has every vent. Each is joined to the next by
// a bank of 200 valves.
fn piping(banks: Size, vents: Size) -> Text {
  sections: List<Text> = ["wells"] + List.filled_by(banks - 1, i => "s{i}") + [tank]
  valves = List.filled_by(200 * banks, i => {
    Valve { tag: valve(i), from: sections[i / 200], to: sections[i / 200 + 1] }
  })

  json.object()
    .put("sections", sections)
    .put("sources", [Source { section: "wells", required_closed: 1 }])
    .put("valves", valves)
    .put("vents", List.filled_by(vents, i => Vent { tag: vent(i), section: tank }))
    .finish()
}

// It closes one bank of valves, and opens one group of 200 vents.
fn plan_for(bank: Int, group: Int) -> Plan {
  Plan {
    work: List.filled(200, tank),
    close: List.filled_by(200, i => valve(200 * bank + i)),
    open: List.filled_by(200, i => vent(200 * group + i)),
  }
}

// The operators' names are as long as they may be, which makes each signature the largest.
fn muster_on(drawing: Str) -> Crew { muster(drawing, "o".repeat(64), "v".repeat(64)) }

data Permit { id: Text, plan: Plan }

fn new_permit(crew: Crew, take plan: Plan) -> Permit { Permit { id: crew.submit(plan), plan } }

// Sets and verifies the permits' first closed valves side by side, with each at a different valve.
fn set_barriers(crew: Crew, permits: [Permit], count: Size = 200) {
  for round in 0..count {
    _ = tasks.map_index(permits.size, i => {
      close: List<Text> = [permits[i].plan.close[(round + i) % count]]
      crew.isolate(permits[i].id, Plan { work: [], close, open: [] })
    })
  }
}

fn reload(crew: Crew, drawing: Str) {
  _ = timed("load the drawing again", crew.admin, "PUT", "/piping", drawing)
}

// Each permit closes the same 200 valves, and opens 200 vents of its own.
pub fn run_deep(count: Size) {
  server = start()
  vents = List.filled_by(200 * count, i => vent(i))
  crew = muster_on(piping(1, vents.size))
  permits = List.filled_by(count, i => new_permit(crew, plan_for(0, i)))
  set_barriers(crew, permits)
  for permit in permits[..count - 1] { _ = crew.cancel(permit.id) }

  (planner, id, plan) = (crew.planner, permits[count - 1].id, permits[count - 1].plan)
  ended = timed("cancel the last", planner, "POST", "/permits/{id}/cancel")
  check_list(ended.at("restoration"), vents, plan.close)
  check_list(
    timed("read its restoration", planner, "GET", "/permits/{id}/restoration").root(),
    vents,
    plan.close,
  )

  verdict = timed("check its plan", planner, "POST", "/plans/check", json.encode(plan))
  if verdict.at("conflicts").items().count() != 400 { panic("a conflict was missed") }
  refused = timed_conflict("submit its plan", planner, "/permits", application(plan))
  if refused.at("error").text() != "valve_conflict" { panic("the refusal is wrong") }
  _ = timed_conflict("take a closed valve", crew.setter, "/valves/{valve(0)}/take")
  _ = timed("take a vent", crew.setter, "POST", "/valves/{vent(0)}/take")
  _ = timed("give it back", crew.setter, "POST", "/valves/{vent(0)}/give-back")
  reload(crew, piping(1, vents.size))
  _ = timed("list the needed valves", planner, "GET", "/valves?released=false&limit=500")
  stop_cleanly(server, 60s)
}

// The vents come first, and each closed valve waits for all of them.
fn check_list(restoration: json.Node, vents: [Text], close: [Text]) {
  var tags = List<Text>()
  for listed in restoration.at("safe_to_restore").items() {
    awaited = if tags.size < vents.size { vents[..0] } else { vents }
    shown: List<Text> = listed.at("waits_for").items().map(tag => tag.text())
    if shown != awaited.first_items(200) { panic("waits_for is wrong") }
    if listed.at("waits_for_count").int() != awaited.size { panic("waits_for_count is wrong") }
    tags.push(listed.at("tag").text())
  }

  if tags.first_items(vents.size).sorted() != vents { panic("the vents aren't first") }
  if tags[vents.size..] != close { panic("the closed valves are wrong") }
}

// Each permit closes 200 valves of its own, and five at a time share 200 vents. One more keeps a
// vent of each group open, so its end releases every valve at once.
pub fn run_wide(count: Size) {
  server = start()
  groups = count.ceil_div(5)
  crew = muster_on(piping(count, 200 * groups))
  last =
    new_permit(crew, Plan { ..plan_for(0, 0), open: List.filled_by(groups, i => vent(200 * i)) })

  // Those that share vents take turns, or one would take over from another and release its valves.
  permits = List.filled_by(count, i => new_permit(crew, plan_for(i, i % groups)))
  for turn in permits.chunks(groups) {
    set_barriers(crew, turn)
    for permit in turn { _ = crew.cancel(permit.id) }
  }

  (planner, id) = (crew.planner, last.id)
  ended = timed("cancel the last", planner, "POST", "/permits/{id}/cancel")
  read = timed("read its restoration", planner, "GET", "/permits/{id}/restoration")
  for restoration in [ended.at("restoration"), read.root()] {
    listed = restoration.at("safe_to_restore").items().count()
    if listed != 200 * (count + groups) { panic("a valve was left out") }
  }

  reload(crew, piping(count, 200 * groups))
  _ = timed("list the needed valves", planner, "GET", "/valves?released=false&limit=500")
  stop_cleanly(server, 60s)
}

// As many permits as may be live have the same plan, each with its first `signed` valves verified.
pub fn run_report(signed: Size) {
  server = start()
  crew = muster_on(piping(1, 19_800))
  permits = List.filled_by(1_000, _ => new_permit(crew, plan_for(0, 0)))
  for turn in permits.chunks(signed) { set_barriers(crew, turn, signed) }

  _ = timed("report", crew.verifier, "POST", "/valves/{valve(0)}/report", longest_reason())
  for permit in permits {
    shown = call(crew.planner, "GET", "/permits/{permit.id}")
    setters = shown.at("valves").items().filter_map(listed => listed.at("set").at("by").as_text())
    if setters.size != signed - 1 { panic("the wrong signatures were lost") }
  }

  stop_cleanly(server, 60s)
}

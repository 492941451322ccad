// Canceled permits that nobody has restored, on a tank that has every vent. Every valve joins it to
// the wells.
import exec
import json
import tasks
import web
import ./client {
  Plan, Source, Valve, Vent, application, call, hire, isolate, signed_in, start, timed,
  timed_conflict, valve, vent,
}

fn tank(valves: Size, vents: Size) -> Text {
  json.object()
    .put("sections", ["wells", "tank"])
    .put("sources", [Source { section: "wells", required_closed: 1 }])
    .put("valves", List.filled_by(valves, i => Valve { tag: valve(i), from: "wells", to: "tank" }))
    .put("vents", List.filled_by(vents, i => Vent { tag: vent(i), section: "tank" }))
    .finish()
}

// Submits all of the plans, verifies their closed valves, and returns the permits' ids.
fn set_barriers(admin: web.Client, planner: web.Client, plans: [Plan]) -> List<Text> {
  (setter, verifier) = (hire(admin, "ola", "operator"), hire(admin, "vera", "operator"))
  ids: List<Text> =
    plans.map(plan => call(planner, "POST", "/permits", application(plan)).at("id").text())

  // The permits go side by side, each at a different valve.
  for round in 0..200 {
    _ = tasks.map_index(plans.size, i => {
      close: List<Text> = [plans[i].close[(round + i) % 200]]
      isolate(setter, verifier, ids[i], Plan { work: [], close, open: [] })
    })
  }

  ids
}

// Each permit closes the same 200 valves, and opens 200 vents of its own.
pub fn run_deep(permits: Size) {
  server = start()
  admin = signed_in("/login", "root")
  planner = hire(admin, "pia", "planner")
  vents = List.filled_by(200 * permits, i => vent(i))
  _ = call(admin, "PUT", "/piping", tank(200, vents.size))
  close = List.filled_by(200, i => valve(i))
  plans = List.filled_by(permits, i => Plan {
    work: ["tank"],
    close,
    open: vents[200 * i..200 * i + 200],
  })

  ids = set_barriers(admin, planner, plans)
  (id, plan) = (ids[permits - 1], plans[permits - 1])
  for earlier in ids[..permits - 1] { _ = call(planner, "POST", "/permits/{earlier}/cancel") }

  ended = timed("cancel the last", planner, "POST", "/permits/{id}/cancel")
  check_list(ended.at("restoration"), vents, close)
  check_list(
    timed("read its restoration", planner, "GET", "/permits/{id}/restoration").root(),
    vents,
    close,
  )

  verdict = timed("check its plan", planner, "POST", "/plans/check", json.encode(plan))
  if verdict.at("conflicts").items().count() != 400 { panic("a conflict was missed") }
  refused = timed_conflict("submit its plan", planner, "/permits", application(plan))
  if refused.at("error").text() != "valve_conflict" { panic("the refusal is wrong") }
  _ = timed("list the needed valves", planner, "GET", "/valves?released=false&limit=500")
  if exec.stop(server, :term, 60s) is not :exited(0) { panic("the server didn't stop cleanly") }
}

// The vents come first, and each closed valve waits for all of them.
fn check_list(restoration: json.Node, vents: [Text], close: [Text]) {
  var tags = List<Text>()
  for listed in restoration.at("safe_to_restore").items() {
    awaited = if tags.size < vents.size { vents[..0] } else { vents }
    shown: List<Text> = listed.at("waits_for").items().map(tag => tag.text())
    if shown != awaited.first_items(200) { panic("waits_for is wrong") }
    if listed.at("waits_for_count").int() != awaited.size { panic("waits_for_count is wrong") }
    tags.push(listed.at("tag").text())
  }

  if tags != vents + close { panic("safe_to_restore is wrong") }
}

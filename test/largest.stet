// Runs the largest piping, the largest plan and the most permits through the built server, and
// checks that what they hold outlasts a kill. It prints how long each kind of request takes.
import error
import json
import web
import ./support/client { call, longest_reason, timed }
import ./support/crew { Crew, application, muster }
import ./support/drawing { Plan, Source, Valve, Vent, section, valve, vent }
import ./support/process { restart, start, stop_cleanly }

fn joint(number: Int, from: Int, to: Int) -> Valve {
  Valve { tag: valve(number), from: section(from), to: section(to) }
}

// A line of `size` sections, whose last 200 have vents. `bypasses` join those before the last 400.
// Its sources require from 1 to 9 closed valves, so that a trace visits sections again and again.
fn piping(size: Size, bypasses: Size) -> Text {
  line = List.filled_by(size - 1, i => joint(i, i, i + 1))
  loops = List.filled_by(bypasses, i => joint(size + i, i % (size - 403), i % (size - 403) + 2))
  sources = List.filled_by(9, i => {
    Source { section: section((size - 401) * (8 - i) / 8), required_closed: i + 1 }
  })

  vents = List.filled_by(200, i => Vent { tag: vent(i), section: section(size - 200 + i) })

  json.object()
    .put("sections", List.filled_by(size, i => section(i)))
    .put("sources", sources)
    .put("valves", line + loops)
    .put("vents", vents)
    .finish()
}

fn plan_for(size: Size) -> Plan {
  Plan {
    work: List.filled_by(200, i => section(size - 200 + i)),
    close: List.filled_by(200, i => valve(size - 400 + i)),
    open: List.filled_by(200, i => vent(i)),
  }
}

// Replaces a permit again and again, each time with the same vents behind mostly new valves, for as
// long as the server lets them be isolated. Returns the last one's id.
fn pile_up_barriers(crew: Crew) -> Text {
  base = plan_for(10_000)
  var id = crew.submit(base)
  for round in 0..30 {
    plan = Plan {
      ..copy base,
      close: base.close[..9] + List.filled_by(191, i => valve(191 * round + i)),
    }

    next = crew.submit(plan)
    crew.restore_listed(crew.cancel(id))
    id = next
    crew.isolate(id, Plan { ..plan, open: [] }) catch error.Error { code: "409", .. } { break }
  }

  id
}

fn move_work(authority: web.Client, from: Str, to: Str) {
  _ = call(authority, "POST", "/permits/{from}/issue", `{"crew_lead":"dag"}`)
  _ = timed("stop", authority, "POST", "/permits/{from}/stop", longest_reason())
  destination = json.object().put("to", to).put("reason", "Long repair").finish()
  _ = timed("transfer", authority, "POST", "/permits/{from}/transfer", destination)
}

fn main() {
  var server = start()
  crew = muster(piping(10_000, 9_801))
  (planner, lead, authority) = (crew.planner, crew.day_lead, crew.authority)

  _ = timed("read the piping", lead, "GET", "/piping")
  var plan = plan_for(10_000)
  leaky =
    timed("check a leak", planner, "POST", "/plans/check", json.encode(Plan { ..plan, close: [] }))
  if leaky.at("is_acceptable").bool() { panic("a leak was missed") }

  var id = timed("submit", planner, "POST", "/permits", application(plan)).at("id").text()
  crew.isolate(id, plan)
  crew.restore_listed(timed("end", planner, "POST", "/permits/{id}/cancel"))

  id = pile_up_barriers(crew)
  crew.restore_listed(timed("end the last of a chain", planner, "POST", "/permits/{id}/cancel"))

  if call(lead, "GET", "/valves").at("valves").items().count() > 0 {
    panic("a valve wasn't restored")
  }

  _ = call(crew.admin, "PUT", "/piping", piping(410, 0))
  plan = plan_for(410)
  for _ in 0..999 { id = crew.submit(plan) }

  newest = timed("submit the 1,000th", planner, "POST", "/permits", application(plan))
  crew.isolate(id, plan)
  last = timed("end one of 1,000", planner, "POST", "/permits/{id}/cancel")
  if last.at("restoration").at("safe_to_restore").items().count() > 0 {
    panic("a hold was released")
  }

  from = newest.at("id").text()
  to = crew.submit(plan)
  for permit in [from, to] { crew.isolate(permit, plan) }
  move_work(authority, from, to)
  for tag in [plan.open[0], plan.close[0]] {
    _ = timed("report", lead, "POST", "/valves/{tag}/report", longest_reason())
  }

  restart(edit server)
  _ = timed("clear", authority, "POST", "/valves/{plan.open[0]}/clear", longest_reason())
  failures = timed("list the failures", lead, "GET", "/failures")
  if failures.at("failures").item(0).at("permits").items().count() != 999 {
    panic("a failure's permits are wrong")
  }

  _ = timed("list the valves", lead, "GET", "/valves?limit=500")
  _ = timed("list the permits", lead, "GET", "/permits?only_live=true&limit=500")
  _ = timed("read the log", lead, "GET", "/log?limit=500")
  left = timed("read a restoration", lead, "GET", "/permits/{id}/restoration")
  if left.at("still_held").items().count() != 400 { panic("a hold was lost") }
  stop_cleanly(server, 10s)
}

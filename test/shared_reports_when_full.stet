// With memory full, reports of a valve that 200 permits share go through, and so does a cancel.
import ./support/client { call, longest_reason, timed }
import ./support/crew { Crew, muster }
import ./support/memory { fill_memory }
import ./support/process { restart, start, stop_cleanly }
import ./support/tanks { tank, with_tanks }

const limit: Setting = "400M"

fn report(crew: Crew, tag: Str) {
  _ = timed("report", crew.verifier, "POST", "/valves/{tag}/report", longest_reason())
}

fn main() {
  var server = start(limit)
  (crew, plan) = (muster(with_tanks(2)), tank(0))
  working = crew.start_work(plan, crew.day_lead, "dag")
  waiting = List.filled_by(199, _ => crew.submit(plan))
  _ = crew.submit(tank(1))
  fill_memory(crew, tank(1))

  report(crew, plan.close[0])
  crew.expect_status(working, "stopped")
  failure = call(crew.verifier, "GET", "/failures")
  if failure.at("failures").item(0).at("permits").items().count() != 200 {
    panic("a failure's permits are wrong")
  }

  _ = timed("cancel", crew.planner, "POST", "/permits/{waiting[0]}/cancel")
  for tag in plan.close[1..3] { report(crew, tag) }
  restart(edit server, limit)
  report(crew, plan.close[3])
  stop_cleanly(server, 10s)
}

// With memory full, an operator who has used 1,200 idempotency keys can still stop and report with
// new ones, and retry.
import ./support/client { call, longest_reason, with_key }
import ./support/crew { muster }
import ./support/memory { fill_memory, use_keys }
import ./support/process { start, stop_cleanly }
import ./support/tanks { plan_a, plan_b, tank, with_tanks }

fn main() {
  server = start("400M")
  crew = muster(with_tanks(2))
  (b, a) = (
    crew.start_work(plan_b, crew.day_lead, "dag"),
    crew.start_work(plan_a, crew.night_lead, "nora"),
  )
  use_keys(crew, 600)
  _ = crew.submit(tank(1))
  fill_memory(crew, tank(1))

  reason = longest_reason()
  for round in 0..3 {
    _ = call(with_key(crew.verifier, "report-{round}"), "POST", "/valves/V-201/report", reason)
    _ = call(with_key(crew.verifier, "stop-{round}"), "POST", "/permits/{a}/stop", reason)
  }

  for id in [a, b] { crew.expect_status(id, "stopped") }
  _ = call(with_key(crew.verifier, "stop-2"), "POST", "/permits/{a}/stop", reason)
  log = call(crew.verifier, "GET", "/log?permit={a}")
  if log.at("entries").items().filter(line => line.at("event").text() == "stop").size != 3 {
    panic("a retried stop was done again")
  }

  stop_cleanly(server, 10s)
}

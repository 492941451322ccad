// With memory full, an operator who has used 1,200 idempotency keys can still stop and report with
// new ones, and retry.
import exec
import ./support/client { Plan, call, longest_reason, start }
import ./support/tanks { muster, tank, with_key }

const plan_a = Plan {
  work: ["separator_a"],
  close: ["V-101", "V-102", "V-103", "V-104", "V-106", "V-301", "V-302"],
  open: ["D-102"],
}

const plan_b = Plan {
  work: ["separator_b"],
  close: ["V-201", "V-202", "V-203", "V-204", "V-301", "V-302"],
  open: ["D-202"],
}

fn main() {
  server = start("400M")
  crew = muster(2)
  (b, a) = (crew.start_work(plan_b, crew.dag, "dag"), crew.start_work(plan_a, crew.nora, "nora"))
  second = crew.submit(plan_b)
  for round in 0..600 {
    _ = call(with_key(crew.vera, "take-{round}"), "POST", "/permits/{second}/valves/V-201/take")
    _ = call(with_key(crew.vera, "give-{round}"), "POST", "/valves/V-201/give-back")
  }

  _ = crew.submit(tank(1))
  crew.fill_memory(tank(1))

  reason = longest_reason()
  for round in 0..3 {
    _ = call(with_key(crew.vera, "report-{round}"), "POST", "/valves/V-201/report", reason)
    _ = call(with_key(crew.vera, "stop-{round}"), "POST", "/permits/{a}/stop", reason)
  }

  for id in [a, b] { crew.expect_status(id, "stopped") }
  _ = call(with_key(crew.vera, "stop-2"), "POST", "/permits/{a}/stop", reason)
  log = call(crew.vera, "GET", "/log?permit={a}")
  if log.at("entries").items().filter(line => line.at("event").text() == "stop").size != 3 {
    panic("a retried stop was done again")
  }

  if exec.stop(server, :term, 10s) is not :exited(0) { panic("the server didn't stop cleanly") }
}

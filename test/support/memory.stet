// Ways to fill the server's memory.
import error
import json
import tasks
import ./client { call, with_key }
import ./crew { Crew }
import ./drawing { Plan }
import ./tanks { plan_b }

// Vera takes a valve for a new permit and gives it back, again and again, with a new key for each.
pub fn use_keys(crew: Crew, rounds: Int) {
  id = crew.submit(plan_b)
  for round in 0..rounds {
    _ = call(
      with_key(crew.verifier, "take-{id}-{round}"),
      "POST",
      "/permits/{id}/valves/V-201/take",
    )
    _ = call(with_key(crew.verifier, "give-{id}-{round}"), "POST", "/valves/V-201/give-back")
  }
}

// Repeats some writes until one gets 507.
pub fn until_full(write: fn(Int) fails error.Error | json.Error) {
  var round = 0
  loop {
    write(round) catch error.Error { code: "507", .. } { return }
    round += 1
  }
}

// Submits and cancels permits on this plan until a submit gets 507. It's four at a time for speed,
// and then one at a time, since a write in progress takes memory too.
pub fn fill_memory(crew: Crew, plan: Plan) {
  for at_once in [4, 1] {
    tasks.each_index(at_once, _ => {
      loop {
        id = crew.submit(plan) catch error.Error { code: "507", .. } { return }
        _ = crew.cancel(id)
      }
    })
  }
}

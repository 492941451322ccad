// However memory was filled, every stop, report and end that's in order goes through.
import error
import json
import random
import tasks
import web
import ./client { call, longest_reason, signed_in, with_key }
import ./crew { Crew, muster }
import ./memory { use_keys }
import ./process { restart, start, stop_cleanly }
import ./tanks { plan_a, plan_b, tank, with_tanks }

data Write { client: web.Client, path: Url, body: Text = "" }

fn live_permits(crew: Crew) -> List<Text> {
  var ids = List<Text>(), from: Text = ""
  loop {
    page = call(crew.planner, "GET", "/permits?only_live=true&from={from}")
    ids.extend(page.at("permits").items().map(permit => permit.at("id").text()))
    from = page.at("next").as_text() else return ids
  }
}

// `fill` makes ordinary writes until one gets 507. It has 40 tanks to use, and begins no work.
pub fn run(memory: Setting, fill: fn(Crew) fails error.Error | json.Error) {
  var server = start(memory), rng = random.new(1)
  (crew, reason) = (muster(with_tanks(40)), longest_reason())
  begun = [plan_a, plan_b, plan_b].map(plan => crew.start_work(plan, crew.day_lead, "dag"))
  use_keys(crew, 600)
  fill(crew)
  Console.print("memory is full")

  // Someone logs in to stop the work, just as others report.
  _ = tasks.map_index(4, i => {
    (client, path): (web.Client, Url) = if i == 0 {
      (signed_in("/login", "vera"), "/permits/{begun[1]}/stop")
    } else {
      (copy crew.verifier, "/valves/{tank(0).open[i]}/report")
    }

    call(with_key(client, "together-{i}"), "POST", path, reason)
  })

  destination = json.object().put("to", begun[2]).put("reason", "Long repair").finish()
  var writes: List<Write> = [
    Write { client: copy crew.day_lead, path: "/permits/{begun[0]}/finish" },
    Write { client: copy crew.authority, path: "/permits/{begun[1]}/transfer", body: destination },
  ]

  for id in live_permits(crew).filter(id => not begun.has(id)) {
    writes.push(Write { client: copy crew.planner, path: "/permits/{id}/cancel" })
  }

  // The first reports come while every permit is live, and the other writes in any order.
  reports = (tank(0).open[..10] + tank(0).close[..10]).map(tag => {
    Write { client: copy crew.verifier, path: "/valves/{tag}/report", body: reason }
  })

  stop = Write { client: copy crew.verifier, path: "/permits/{begun[2]}/stop", body: reason }
  writes.extend(reports[4..] + List.filled(100, stop))
  rng.shuffle(edit writes)
  writes = reports[..4] + writes
  for number, write in writes {
    if number == 2 or number == writes.size / 2 { restart(edit server, memory) }
    client = if rng.below(3) == 0 {
      copy write.client
    } else {
      with_key(write.client, "key-{number}")
    }

    _ = call(client, "POST", write.path, write.body)
  }

  _ = call(signed_in("/login", "root"), "PUT", "/people/vera/role", `{"role":null}`)
  if live_permits(crew) != [begun[2]] { panic("a permit didn't end") }
  crew.expect_status(begun[2], "stopped")
  stop_cleanly(server, 60s)
}

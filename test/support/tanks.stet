// The example platform with tanks added, on a server whose memory is to be filled.
import error
import exec
import json
import tasks
import web
import ./client {
  Plan, Source, Valve, Vent, application, call, hire, isolate, section, signed_in, start, valve,
  vent,
}

const platform_json: Str = embed "../../examples/platform.json"

data Piping is json.Json {
  sections: List<Text>,
  sources: List<Source>,
  valves: List<Valve>,
  vents: List<Vent>,
}

pub const plan_a = Plan {
  work: ["separator_a"],
  close: ["V-101", "V-102", "V-103", "V-104", "V-106", "V-301", "V-302"],
  open: ["D-102"],
}

pub const plan_b = Plan {
  work: ["separator_b"],
  close: ["V-201", "V-202", "V-203", "V-204", "V-301", "V-302"],
  open: ["D-202"],
}

// Each tank has 200 valves from the gas, and 200 vents.
pub fn tank(number: Int) -> Plan {
  Plan {
    work: [section(number)],
    close: List.filled_by(200, i => valve(200 * number + i)),
    open: List.filled_by(200, i => vent(200 * number + i)),
  }
}

fn piping(tanks: Size) -> Text {
  var drawing = json.decode<Piping>(platform_json)
  drawing.sections.push("gas")
  drawing.sources.push(Source { section: "gas", required_closed: 1 })
  for number in 0..tanks {
    (plan, to) = (tank(number), section(number))
    drawing.sections.push(to)
    drawing.valves.extend(plan.close.map(tag => Valve { tag, from: "gas", to }))
    drawing.vents.extend(plan.open.map(tag => Vent { tag, section: to }))
  }

  json.encode(drawing)
}

pub data Crew {
  pia: web.Client,
  ola: web.Client,
  vera: web.Client,
  astrid: web.Client,
  dag: web.Client,
  nora: web.Client,
}

pub fn muster(tanks: Size) -> Crew {
  admin = signed_in("/login", "root")
  _ = call(admin, "PUT", "/piping", piping(tanks))
  Crew {
    pia: hire(admin, "pia", "planner"),
    ola: hire(admin, "ola", "operator"),
    vera: hire(admin, "vera", "operator"),
    astrid: hire(admin, "astrid", "area_authority"),
    dag: hire(admin, "dag", "crew_lead"),
    nora: hire(admin, "nora", "crew_lead"),
  }
}

pub fn with_key(client: web.Client, key: Str) -> web.Client {
  web.Client { ..client, headers: [("idempotency-key", key)] }
}

pub fn restart(edit server: exec.Child, memory: Setting) {
  _ = exec.stop(server, :kill, 0s)
  server = start(memory)
}

pub fn Crew.submit(self, plan: Plan) -> Text {
  call(@pia, "POST", "/permits", application(plan)).at("id").text()
}

pub fn Crew.start_work(self, plan: Plan, lead: web.Client, name: Str) -> Text {
  id = @submit(plan)
  isolate(@ola, @vera, id, plan)
  _ = call(@astrid, "POST", "/permits/{id}/issue", json.object().put("crew_lead", name).finish())
  _ = call(lead, "POST", "/permits/{id}/accept")
  id
}

pub fn Crew.expect_status(self, id: Str, status: Str) {
  if call(@pia, "GET", "/permits/{id}").at("status").text() != status {
    panic("a permit's status is wrong")
  }
}

// Vera takes a valve for a new permit and gives it back, again and again, with a new key for each.
pub fn Crew.use_keys(self, rounds: Int) {
  id = @submit(plan_b)
  for round in 0..rounds {
    _ = call(with_key(@vera, "take-{id}-{round}"), "POST", "/permits/{id}/valves/V-201/take")
    _ = call(with_key(@vera, "give-{id}-{round}"), "POST", "/valves/V-201/give-back")
  }
}

// Repeats some writes until one gets 507.
pub fn until_full(write: fn(Int) fails error.Error | json.Error) {
  var round = 0
  loop {
    write(round) catch error.Error { code: "507", .. } { return }
    round += 1
  }
}

// Submits and cancels permits on this plan until a submit gets 507. It's four at a time for speed,
// and then one at a time, since a write in progress takes memory too.
pub fn Crew.fill_memory(self, plan: Plan) {
  for at_once in [4, 1] {
    tasks.each_index(at_once, _ => {
      loop {
        id = @submit(plan) catch error.Error { code: "507", .. } { return }
        _ = call(@pia, "POST", "/permits/{id}/cancel")
      }
    })
  }
}

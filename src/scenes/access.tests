// Who may use which route.
import json
import server/access_test { Customer }
import server/request_search
import server/scenarios { Reply, TestClient, anonymous }
import ../main { with_server }
import ../plans { Plan }
import ../samples { level_gauge, platform_json, separator_b }
import ./calls { application, board_reads, closed, leaking, repaired }
import ./crew { Crew, hire, muster, report, signed_in }

const all_but_accounts: Text = "/* except /join /login /logout /healthz"

const authority_writes: List<Text> = [
  "/permits/:id/issue", "/permits/:id/cancel", "/permits/:id/transfer", "/valves/:tag/give-back",
  "/valves/:tag/clear",
]

fn gauge_and_separator() -> Plan {
  Plan { ..level_gauge(), work: ["level_gauge", "separator_a"] }
}

fn with_piping(scene: fn()) {
  with_server(() => {
    expect signed_in("/login", "root").put("/piping", platform_json).status() == 204
    scene()
  })
}

// Everyone shares one platform, so a customer here is a crew. Its set-up passes through every
// route, and says which of them each role may write to.
fn set_up_crew(name: Str) -> Customer {
  crew = muster("-{name}")

  // access_test finds these again by their position, so they come before the restores, whose
  // number varies.
  report(crew.setter, "D-301")
  expect crew.authority.post("/valves/D-301/clear", repaired).status() == 204

  gauge = gauge_and_separator()
  _ = crew.planner.post("/plans/check", json.encode(gauge))
  (first, id) = (crew.start_work(gauge), crew.start_work(gauge))
  expect crew.setter.get("/permits").contains(id)
  expect crew.setter.post("/permits/{first}/stop", leaking).status() == 200
  expect crew.transfer(first, id).status() == 200
  crew.put_to_work(id, crew.day_lead)
  crew.restore_listed(crew.day_lead.post("/permits/{id}/finish", ""))

  unused = crew.submit(gauge).text_at("id")
  for client in [crew.setter, crew.authority] {
    expect crew.setter.post("/permits/{unused}/valves/V-101/take", "").status() == 200
    expect client.post("/valves/V-101/give-back", "").status() == 204
  }

  crew.restore_listed(crew.planner.post("/permits/{unused}/cancel", ""))

  (stranger, spare) = (signed_in("/join", "stranger-{name}"), signed_in("/login", crew.setter.name))
  writes = "POST PUT /* except /join /login /logout /plans/check"
  reserved = "{writes} /permits/:id/stop /valves/:tag/report"  // Every role may use those two.
  Customer {
    people: [
      crew.admin,
      crew.planner,
      crew.setter,
      crew.verifier,
      crew.authority,
      crew.day_lead,
      stranger,
    ],
    leavers: [(spare, spare.new_request("POST", "/logout", ""))],
    refused: [
      (stranger, all_but_accounts),
      (crew.admin, "{writes} /piping /people/*"),
      (crew.planner, "{reserved} /permits /permits/:id/cancel"),
      (crew.setter, "{reserved} /permits/:id/valves/* /valves/*"),
      (crew.setter, "POST /valves/:tag/clear"),
      (crew.authority, "{reserved} {authority_writes.join(" ")}"),
      (crew.day_lead, "{reserved} /permits/:id/accept /permits/:id/finish"),
    ],
  }
}

// The set-up above leaves the board empty. This one leaves a live permit and a failure, so that
// each read has something to show.
fn set_up_readers(name: Str) -> Customer {
  admin = signed_in("/login", "root")
  (planner, dismissed) =
    (hire(admin, "pia-{name}", "planner"), hire(admin, "per-{name}", "planner"))
  (stranger, logged_out) =
    (signed_in("/join", "stranger-{name}"), signed_in("/login", planner.name))
  id = planner.post("/permits", application(gauge_and_separator())).text_at("id")
  report(planner, "D-203")
  for path in board_reads(id) { expect planner.get(path).status() == 200 }
  expect logged_out.post("/logout", "").status() == 204
  expect admin.put("/people/{dismissed.name}/role", `{"role":null}`).status() == 204

  Customer {
    people: [admin, planner, stranger],
    refused: [stranger, logged_out, dismissed].map(client => (client, all_but_accounts)),
  }
}

// Sends a request from a session that has logged out, then while its sender has no role, and then
// properly. So it's a request that would have worked.
fn Crew.post_after_leaving(
  self,
  client: TestClient,
  role: Str,
  path: Str,
  body: Str = "",
) -> Reply {
  logged_out = signed_in("/login", client.name)
  expect logged_out.post("/logout", "").status() == 204
  expect logged_out.post(path, body).status() == 401

  role_path = "/people/{client.name}/role"
  expect @admin.put(role_path, `{"role":null}`).status() == 204
  expect client.post(path, body).status() == 403
  expect @admin.put(role_path, json.object().put("role", role).finish()).status() == 204

  reply = client.post(path, body)
  expect 200 <= reply.status() <= 204
  reply
}

test "only an admin gives out roles" with scenarios {
  with_server(() => {
    (admin, ann) = (signed_in("/login", "root"), signed_in("/join", "ann"))
    expect anonymous().put("/people/ann/role", `{"role":"planner"}`).status() == 401
    expect ann.put("/people/ann/role", `{"role":"planner"}`).status() == 403
    expect admin.put("/people/ann/role", `{"role":"planner"}`).status() == 204
    expect admin.put("/people/ann/role", `{"role":null}`).status() == 204
    expect admin.put("/people/ann/role", `{}`).status() == 400
    expect admin.put("/people/ann/role", `{"role":"captain"}`).status() == 400
    expect admin.put("/people/bo/role", `{"role":"planner"}`).status() == 404
  })
}

test "anyone can ask whether the server is up" with scenarios {
  with_server(() => { expect anonymous().get("/healthz").status() == 200 })
}

test "an account with no role sees nothing of the board" with scenarios {
  with_server(() => {
    (crew, stranger) = (muster(), signed_in("/join", "stranger"))
    for path in board_reads(crew.submit(level_gauge()).text_at("id")) {
      expect crew.day_lead.get(path).status() == 200
      expect stranger.get(path).status() == 403 and anonymous().get(path).status() == 401
    }
  })
}

// This finds each route by itself, including any that's added later.
test "each role is refused every route that isn't its own" with scenarios {
  set_time_limit(10m)
  access_test.run(with_server, set_up_crew, [:shared("/*")])
}

test "a busy board is refused to those who have no role, have lost it or have logged out"
    with scenarios {
  set_time_limit(10m)
  access_test.run(with_piping, set_up_readers, [
    :shared("/*"),
    :untested("POST /permits/:id/*"),
    :untested("POST /valves/*"),
    :untested("PUT /piping"),
  ])
}

test "nobody signs for anything once they've logged out or lost their role" with scenarios {
  with_server(() => {
    (crew, plan) = (muster(), separator_b())
    id = crew.post_after_leaving(crew.planner, "planner", "/permits", application(plan))
      .text_at("id")
    permit = "/permits/{id}"
    _ = crew.post_after_leaving(crew.setter, "operator", "{permit}/valves/V-201/take")
    _ = crew.post_after_leaving(crew.setter, "operator", "{permit}/valves/V-201/set", closed)
    _ = crew.post_after_leaving(crew.verifier, "operator", "{permit}/valves/V-201/verify", closed)
    crew.isolate(id, Plan { ..plan, close: plan.close[1..] })

    to_dag = `{"crew_lead":"dag"}`
    _ = crew.post_after_leaving(crew.authority, "area_authority", "{permit}/issue", to_dag)
    _ = crew.post_after_leaving(crew.day_lead, "crew_lead", "{permit}/accept")
    _ = crew.post_after_leaving(crew.day_lead, "crew_lead", "{permit}/finish")
    _ = crew.post_after_leaving(crew.verifier, "operator", "/valves/D-202/take")
    _ = crew.post_after_leaving(crew.verifier, "operator", "/valves/D-202/give-back")
    _ = crew.post_after_leaving(crew.setter, "operator", "/valves/D-202/take")
    _ = crew.post_after_leaving(crew.setter, "operator", "/valves/D-202/restore", closed)
  })
}

test "no sequence of requests breaks a rule or panics" (seed: request_search.Seed) with scenarios {
  set_time_limit(5m)
  request_search.run(with_server, seed, set_up_crew)
}

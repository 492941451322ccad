// The people in a scene, and the jobs that they do through the routes.
import json
import server/scenarios { Reply, TestClient, anonymous, as_user }
import ../piping { Piping }
import ../plans { Plan }
import ../samples { platform, platform_json }
import ./calls { Write, application, destination, leaking, seen_as, tags_in }

pub fn signed_in(path: Str, name: Str) -> TestClient {
  as_user(name).with_login(anonymous().post(path, "name={name}&password={name}+password", :form))
}

// Someone for each part in a permit's life.
pub data Crew {
  admin: TestClient,
  planner: TestClient,
  setter: TestClient,
  verifier: TestClient,
  authority: TestClient,
  day_lead: TestClient,
  night_lead: TestClient,
}

pub fn hire(admin: TestClient, name: Str, role: Str) -> TestClient {
  client = signed_in("/join", name)
  expect admin.put("/people/{name}/role", json.object().put("role", role).finish()).status() == 204
  client
}

// Loads the example piping, and gives everyone their role. Each name ends with `suffix`.
pub fn muster(suffix: Str = "") -> Crew {
  admin = signed_in("/login", "root")
  _ = admin.put("/piping", platform_json)
  Crew {
    admin,
    planner: hire(admin, "pia{suffix}", "planner"),
    setter: hire(admin, "ola{suffix}", "operator"),
    verifier: hire(admin, "vera{suffix}", "operator"),
    authority: hire(admin, "astrid{suffix}", "area_authority"),
    day_lead: hire(admin, "dag{suffix}", "crew_lead"),
    night_lead: hire(admin, "nora{suffix}", "crew_lead"),
  }
}

// That logs one drawing and six roles.
pub const muster_lines = 7

pub fn Crew.submit(self, plan: Plan, title: Str = "Repair") -> Reply {
  @planner.post("/permits", application(plan, title))
}

pub fn Crew.submission(self, plan: Plan, key: Text? = none) -> Write {
  Write { client: @planner, path: "/permits", body: application(plan), key }
}

pub fn Crew.isolate(self, id: Str, plan: Plan) {
  for tag in plan.close + plan.open {
    seen = seen_as(plan.position_of(tag))
    expect @setter.post("/permits/{id}/valves/{tag}/take", "").status() == 200
    expect @setter.post("/permits/{id}/valves/{tag}/set", seen).status() == 200
    expect @verifier.post("/permits/{id}/valves/{tag}/verify", seen).status() == 200
  }
}

// Submits a plan and isolates its work, and returns its permit's id.
pub fn Crew.prepare(self, plan: Plan, title: Str = "Repair") -> Text {
  id = @submit(plan, title).text_at("id")
  @isolate(id, plan)
  id
}

pub fn Crew.issue(self, id: Str, crew_lead: Str) -> Reply {
  @authority.post("/permits/{id}/issue", json.object().put("crew_lead", crew_lead).finish())
}

pub fn Crew.put_to_work(self, id: Str, lead: TestClient) {
  expect @issue(id, lead.name).text_at("status") == "issued"
  expect lead.post("/permits/{id}/accept", "").text_at("status") == "working"
}

pub fn Crew.start_work(self, plan: Plan) -> Text { @start_work_by(@day_lead, plan) }

// Takes a plan all the way to a permit that this lead's crew is working on, and returns its id.
pub fn Crew.start_work_by(self, lead: TestClient, plan: Plan) -> Text {
  id = @prepare(plan)
  @put_to_work(id, lead)
  id
}

pub fn report(client: TestClient, tag: Str) {
  expect client.post("/valves/{tag}/report", leaking).status() == 204
}

pub fn Crew.transfer(self, from: Str, to: Str) -> Reply {
  @authority.post("/permits/{from}/transfer", destination(to))
}

pub fn Crew.load(self, drawing: Piping) -> Reply { @admin.put("/piping", json.encode(drawing)) }

const normal_positions = platform().normal_positions()

// Tries to take and restore one of the example platform's valves, and returns whether that worked.
// It records the move even if the take is refused.
pub fn restore_valve(operator: TestClient, tag: Str) -> Bool {
  normal = normal_positions[tag]
  taken = operator.post("/valves/{tag}/take", "")
  restored = operator.post("/valves/{tag}/restore", seen_as(normal))
  if restored.status() == 204 { expect taken.text_at("position") == normal.name }
  restored.status() == 204
}

// Restores the valves that a finish or a cancel has listed, in their order.
pub fn Crew.restore_listed(self, ended: Reply) {
  for index in 0..ended.int_at("restoration.safe_to_restore.size") {
    valve = "restoration.safe_to_restore.{index}"
    (tag, normal) = (ended.text_at("{valve}.tag"), ended.text_at("{valve}.normal"))
    expect normal == normal_positions[tag].name and restore_valve(@setter, tag)
  }
}

// Vera restores all that the service lets her, and returns the tags that are still held.
pub fn Crew.restore_what_is_allowed(self) -> List<Text> {
  for tag in @held_tags() { _ = restore_valve(@verifier, tag) }
  @held_tags()
}

fn Crew.held_tags(self) -> List<Text> { tags_in(@verifier.get("/valves").json_at("valves")) }

pub fn Crew.status(self, id: Str) -> Text { @planner.get("/permits/{id}").text_at("status") }

// The valves that have no signatures. Each of the others has to have both.
pub fn Crew.unsigned(self, id: Str) -> List<Text> {
  var tags = List<Text>()
  for valve in json.parse(@planner.get("/permits/{id}").body).at("valves").items() {
    signers = ["set", "verified"].filter_map(step => valve.at(step).at("by").as_text())
    if signers.is_empty() {
      tags.push(valve.at("tag").text())
    } else {
      expect signers == ["ola", "vera"]
    }
  }

  tags
}

// Sends each write again, and compares its reply with what the board shows now.
pub fn Crew.expect_fresh_repeats(self, id: Str, writes: [Write]) {
  (permit, log) = (@admin.get("/permits/{id}"), @admin.get("/log"))
  for write in writes {
    repeat = write.send()
    for field in ["id", "status", "valves"] {
      expect repeat.json_at(field) == permit.json_at(field)
    }

    if permit.text_at("status") is "finished" | "canceled" | "transferred" {
      expect repeat.json_at("restoration") == @admin.get("/permits/{id}/restoration").body
    }
  }

  expect @admin.get("/log").body == log.body
}

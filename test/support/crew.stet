// The people in a script, and the jobs that they do.
import json
import web
import ./client { call, signed_in, timed }
import ./drawing { Plan }

pub data Crew {
  admin: web.Client,
  planner: web.Client,
  setter: web.Client,
  verifier: web.Client,
  authority: web.Client,
  day_lead: web.Client,
  night_lead: web.Client,
}

// Loads the drawing, and gives everyone their role. The operators' names go in most signatures.
pub fn muster(drawing: Str, setter: Str = "ola", verifier: Str = "vera") -> Crew {
  admin = signed_in("/login", "root")
  _ = timed("load the drawing", admin, "PUT", "/piping", drawing)
  Crew {
    planner: hire(admin, "pia", "planner"),
    setter: hire(admin, setter, "operator"),
    verifier: hire(admin, verifier, "operator"),
    authority: hire(admin, "astrid", "area_authority"),
    day_lead: hire(admin, "dag", "crew_lead"),
    night_lead: hire(admin, "nora", "crew_lead"),
    admin,
  }
}

fn hire(admin: web.Client, name: Str, role: Str) -> web.Client {
  client = signed_in("/join", name)
  _ = call(admin, "PUT", "/people/{name}/role", json.object().put("role", role).finish())
  client
}

pub fn application(plan: Plan) -> Text {
  json.object().put("title", "t".repeat(500)).put("plan", plan).finish()
}

pub fn Crew.submit(self, plan: Plan) -> Text {
  call(@planner, "POST", "/permits", application(plan)).at("id").text()
}

fn seen_as(position: Str) -> Text { json.object().put("position", position).finish() }

pub fn Crew.isolate(self, id: Str, plan: Plan) {
  for tag in plan.close + plan.open {
    seen = seen_as(if plan.close.has(tag) { "closed" } else { "open" })
    _ = call(@setter, "POST", "/permits/{id}/valves/{tag}/take")
    _ = call(@setter, "POST", "/permits/{id}/valves/{tag}/set", seen)
    _ = call(@verifier, "POST", "/permits/{id}/valves/{tag}/verify", seen)
  }
}

pub fn Crew.start_work(self, plan: Plan, lead: web.Client, name: Str) -> Text {
  id = @submit(plan)
  @isolate(id, plan)
  _ = call(@authority, "POST", "/permits/{id}/issue", json.object().put("crew_lead", name).finish())
  _ = call(lead, "POST", "/permits/{id}/accept")
  id
}

pub fn Crew.cancel(self, id: Str) -> json.Doc { call(@planner, "POST", "/permits/{id}/cancel") }

// Restores the valves that a finish or a cancel has listed, in their order.
pub fn Crew.restore_listed(self, ended: json.Doc) {
  for listed in ended.at("restoration").at("safe_to_restore").items() {
    tag = listed.at("tag").text()
    _ = call(@setter, "POST", "/valves/{tag}/take")
    _ = call(@setter, "POST", "/valves/{tag}/restore", seen_as(listed.at("normal").text()))
  }
}

pub fn Crew.expect_status(self, id: Str, status: Str) {
  if call(@planner, "GET", "/permits/{id}").at("status").text() != status {
    panic("a permit's status is wrong")
  }
}

// Calling the built server.
import json
import settings
import web

pub fn signed_in(path: Url, name: Str) -> web.Client {
  url = settings.url("URL") else panic("URL isn't set")
  var client = web.Client { site: web.site(url) }
  login = json.object().put("name", name).put("password", "{name} password").finish()
  token = call(client, "POST", path, login).at("token").text()
  client.auth = web.bearer_from_secret(token, url)
  client
}

pub fn with_key(client: web.Client, key: Str) -> web.Client {
  web.Client { ..client, headers: [("idempotency-key", key)] }
}

// This fails unless the response is a success.
pub fn call(client: web.Client, method: Str, path: Url, body: Str = "") -> json.Doc {
  request = web.Request {
    method,
    body: :bytes("application/json", copy body.bytes),
    max_body: 512 << 20,
  }

  reply = client.request(path, request).body
  json.parse(if reply.is_empty() { "null".bytes } else { reply[..] })
}

pub fn timed(what: Str, client: web.Client, method: Str, path: Url, body: Str = "") -> json.Doc {
  began = Clock.monotonic()
  reply = call(client, method, path, body)
  print_time(what, began)
  reply
}

// The same, for a write that has to get 409.
pub fn timed_conflict(
  what: Str,
  client: web.Client,
  path: Url,
  body: Str = "",
  method: Str = "POST",
) -> json.Doc {
  began = Clock.monotonic()
  request = web.Request { method, body: :bytes("application/json", copy body.bytes) }
  :response(reply) = client.send(path, request) else panic("there was no response")
  print_time(what, began)
  if reply.status != 409 { panic("it wasn't refused with 409") }
  json.parse(reply.body)
}

fn print_time(what: Str, began: MonotonicTime) {
  Console.print("{what}: {(Clock.monotonic() - began).ms()} ms")
}

pub fn hire(admin: web.Client, name: Str, role: Str) -> web.Client {
  client = signed_in("/join", name)
  _ = call(admin, "PUT", "/people/{name}/role", json.object().put("role", role).finish())
  client
}

// Every name is as long as it may be.
pub fn section(number: Int) -> Text { "s{number.zero_pad(63)}" }
pub fn valve(number: Int) -> Text { "V{number.zero_pad(63)}" }
pub fn vent(number: Int) -> Text { "D{number.zero_pad(63)}" }

pub data Source is json.Json { section: Text, required_closed: Int }
pub data Valve is json.Json { tag: Text, from: Text, to: Text, normal: Text = "open" }
pub data Vent is json.Json { tag: Text, section: Text }

pub data Plan is json.Json { work: List<Text>, close: List<Text>, open: List<Text> }

pub fn application(plan: Plan) -> Text {
  json.object().put("title", "t".repeat(500)).put("plan", plan).finish()
}

pub fn longest_reason() -> Text { json.object().put("reason", "r".repeat(500)).finish() }

const closed = `{"position":"closed"}`
const open = `{"position":"open"}`

pub fn isolate(setter: web.Client, verifier: web.Client, id: Str, plan: Plan) {
  for tag in plan.close + plan.open {
    seen = if plan.close.has(tag) { closed } else { open }
    _ = call(setter, "POST", "/permits/{id}/valves/{tag}/take")
    _ = call(setter, "POST", "/permits/{id}/valves/{tag}/set", seen)
    _ = call(verifier, "POST", "/permits/{id}/valves/{tag}/verify", seen)
  }
}

pub fn restore(operator: web.Client, ended: json.Doc) {
  for listed in ended.at("restoration").at("safe_to_restore").items() {
    seen = json.object().put("position", listed.at("normal").text()).finish()
    tag = listed.at("tag").text()
    _ = call(operator, "POST", "/valves/{tag}/take")
    _ = call(operator, "POST", "/valves/{tag}/restore", seen)
  }
}

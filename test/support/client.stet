// Calling the built server.
import json
import settings
import web

pub fn signed_in(path: Url, name: Str) -> web.Client {
  url = settings.url("URL") else panic("URL isn't set")
  var client = web.Client { site: web.site(url) }
  login = json.object().put("name", name).put("password", "{name} password").finish()
  token = call(client, "POST", path, login).at("token").text()
  client.auth = web.bearer_from_secret(token, url)
  client
}

pub fn with_key(client: web.Client, key: Str) -> web.Client {
  web.Client { ..client, headers: [("idempotency-key", key)] }
}

// This fails unless the response is a success.
pub fn call(client: web.Client, method: Str, path: Url, body: Str = "") -> json.Doc {
  request = web.Request {
    method,
    body: :bytes("application/json", copy body.bytes),
    max_body: 512 << 20,
  }

  reply = client.request(path, request).body
  json.parse(if reply.is_empty() { "null".bytes } else { reply[..] })
}

pub fn timed(what: Str, client: web.Client, method: Str, path: Url, body: Str = "") -> json.Doc {
  began = Clock.monotonic()
  reply = call(client, method, path, body)
  print_time(what, began)
  reply
}

// The same, for a write that has to get 409.
pub fn timed_conflict(
  what: Str,
  client: web.Client,
  path: Url,
  body: Str = "",
  method: Str = "POST",
) -> json.Doc {
  began = Clock.monotonic()
  request = web.Request { method, body: :bytes("application/json", copy body.bytes) }
  :response(reply) = client.send(path, request) else panic("there was no response")
  print_time(what, began)
  if reply.status != 409 { panic("it wasn't refused with 409") }
  json.parse(reply.body)
}

fn print_time(what: Str, began: MonotonicTime) {
  Console.print("{what}: {(Clock.monotonic() - began).ms()} ms")
}

pub fn longest_reason() -> Text { json.object().put("reason", "r".repeat(500)).finish() }

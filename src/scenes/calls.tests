// What the scenes send, the ways that they send it, and how they read a reply.
import json
import tasks
import server/scenarios { Reply, TestClient }
import ../piping { Position }
import ../plans { Plan }

pub const closed = `{"position":"closed"}`
pub const open = `{"position":"open"}`
pub const leaking = `{"reason":"Leaking"}`
pub const repaired = `{"reason":"Repaired"}`

pub fn seen_as(position: Position) -> Text { json.object().put("position", position).finish() }

pub fn because(reason: Str) -> Text { json.object().put("reason", reason).finish() }

// None of these has a reason of 1 to 500 bytes.
pub fn bad_reasons() -> List<Text> { [`{}`, because(""), because("ø".repeat(250) + "!")] }

pub fn application(plan: Plan, title: Str = "Repair") -> Text {
  json.object().put("title", title).put("plan", plan).finish()
}

pub fn destination(to: Str, reason: Str = "Long repair") -> Text {
  json.object().put("to", to).put("reason", reason).finish()
}

// A write that has an idempotency key, so sending it again is a retry. By default the key is its
// path.
pub data Write { client: TestClient, path: Text, body: Text = "", key: Text? = none }

pub fn Write.send(self) -> Reply {
  @client.with_header("idempotency-key", @key else @path).post(@path, @body)
}

// Sends several requests at once, in many orders.
pub fn race_all(count: Size, send: fn(Size) -> Reply) -> List<Reply> {
  simulate(only: [], () => tasks.map_index(count, i => send(i)))
}

pub fn race(first: fn() -> Reply, second: fn() -> Reply) -> List<Reply> {
  race_all(2, i => if i == 0 { first() } else { second() })
}

pub fn statuses_of(replies: [Reply]) -> List<Int> { replies.map(reply => reply.status()) }

pub fn error_of(reply: Reply) -> Text { "{reply.status()} {reply.text_at("error")}" }

// Returns the status and the error of a write that has to be refused.
pub fn refusal(client: TestClient, path: Str, body: Str = "") -> Text {
  error_of(client.post(path, body))
}

pub fn logged(reply: Reply) -> List<Text> {
  entries = json.parse(reply.body).at("entries").items()
  entries.map(entry => "{entry.at("by").text()} {entry.at("event").text()}")
}

// The tags of the valves in a list that pass a test.
pub fn tags_where(valves: Str, is_wanted: fn(json.Node) -> Bool fails json.Error) -> List<Text> {
  json.parse(valves).root().items().filter_map(valve => {
    if is_wanted(valve) { some(valve.at("tag").text()) } else { none }
  })
}

pub fn tags_in(valves: Str) -> List<Text> { tags_where(valves, _ => true) }

pub fn waits_for_d_202(valve: json.Node) -> Bool {
  valve.at("waits_for").items().map(tag => tag.text()) == ["D-202"]
}

pub fn board_reads(id: Str) -> List<Text> {
  [
    "/piping",
    "/permits",
    "/permits/{id}",
    "/permits/{id}/restoration",
    "/valves",
    "/failures",
    "/log",
  ]
}

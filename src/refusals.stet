// The response to each refusal. It has the same `error` and `message` as the library's own errors.
import json { Json }
import server/http { Response }
import ./board { Exposed, max_live_permits }

pub fn response_to(refusal: board.Refusal) -> Response {
  match refusal {
    :no_piping => plain(409, "no_piping", "No piping has been loaded.")
    :invalid_piping(flaws) => with_details(422, "invalid_piping", "The piping has flaws.", flaws)
    :piping_in_use(tags) =>
      with_details(409, "piping_in_use", "These held valves are missing or have changed.", tags)
    :piping_exposes(exposed) => exposure(exposed)
    :unsafe_plan(problems) => with_details(422, "unsafe_plan", "The plan isn't safe.", problems)
    :conflicts(valves) => with_details(
      409,
      "valve_conflict",
      "These valves are held the other way, or being restored.",
      valves,
    )
    :too_many_permits =>
      plain(409, "too_many_permits", "{max_live_permits} permits are live already.")
    :no_such_permit => plain(404, "not_found", "There's no such permit.")
    :step(reason) => plain(409, reason.name, reason.message)
    :too_many_barriers(opened) => with_details(
      409,
      "too_many_barriers",
      "Too many valves are left closed for these. End their permits, and restore them first.",
      opened,
    )
    :not_held => plain(404, "not_held", "That valve isn't held.")
    :still_needed(valve) => with_details(409, "still_needed", "It can't be restored yet.", valve)
    :not_normal => plain(409, "wrong_position", "That isn't the valve's normal position.")
    :valve_taken(valve) =>
      with_details(409, "valve_taken", "An operator has taken it already.", valve)
    :not_taken => plain(409, "not_taken", "You don't have that valve for this move.")
    :no_such_valve => plain(404, "not_found", "The drawing has no such valve or vent.")
    :valve_failed(tags) => with_details(409, "valve_failed", "These valves have failed.", tags)
    :not_failed => plain(409, "not_failed", "That valve isn't marked as failed.")
  }
}

// No held valve has changed, so `details` is empty.
fn exposure(exposed: Exposed) -> Response {
  message = "On this drawing, pressure gets past the valves of these permits and vents."
  body = error_body("piping_in_use", message)
    .put("details", List<Text>())
    .put("permits", exposed.permits)
    .put("vents", exposed.vents)

  http.json(409, body.finish())
}

fn plain(status: u16, code: Str, message: Str) -> Response {
  http.json(status, error_body(code, message).finish())
}

fn with_details<T: Json>(status: u16, code: Str, message: Str, details: T) -> Response {
  http.json(status, error_body(code, message).put("details", details).finish())
}

fn error_body(code: Str, message: Str) -> json.Writer {
  json.object().put("error", code).put("message", message)
}

// The response to each refusal. It has the same `error` and `message` as the library's own errors.
import json { Json }
import server/http { Response }
import ./board

pub fn response_to(refusal: board.Refusal) -> Response {
  match refusal {
    :invalid_piping(flaws) => with_details(422, "invalid_piping", "The piping has flaws.", flaws)
  }
}

fn with_details<T: Json>(status: u16, code: Str, message: Str, details: T) -> Response {
  body = json.object().put("error", code).put("message", message).put("details", details)
  http.json(status, body.finish())
}

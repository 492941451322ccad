// Reporting a failed valve, and clearing it.
import server/http { Request, Response, SignedIn }
import server/verbs { Verbs }
import ./access
import ./board { Failure }
import ./piping { Tag }
import ./refusals
import ./state { database }
import ./views { Why }

pub fn add_routes(edit router: http.Router<Text>) {
  router.write("POST /valves/:tag/report", report)
  router.write("POST /valves/:tag/clear", clear)
}

fn report(caller: SignedIn<Text>, request: Request, tag: Tag, why: Why) -> Response {
  database.write(request, caller, (state, tx) => {
    signature = access.signature(state, tx, :report)
    failure = Failure { reason: why.reason, reported: signature }
    affected = state.board.report_failure(tag, failure) catch board.Refusal(refusal) {
      return refusals.response_to(refusal)
    }

    state.record(edit tx, :report(tag, why.reason, affected), signature)
    http.empty(204)
  })
}

fn clear(caller: SignedIn<Text>, request: Request, tag: Tag, why: Why) -> Response {
  database.write(request, caller, (state, tx) => {
    signature = access.signature(state, tx, :clear)
    affected = state.board.clear_failure(tag) catch board.Refusal(refusal) {
      return refusals.response_to(refusal)
    }

    state.record(edit tx, :clear(tag, why.reason, affected), signature)
    http.empty(204)
  })
}

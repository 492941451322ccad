// Reporting a failed valve, clearing it, and listing those that have failed.
import json { Json }
import server/http { Request, Response, SignedIn }
import server/verbs { Verbs }
import ./access
import ./board { FailedValve, Failure }
import ./logbook { Entry }
import ./piping { Tag }
import ./state { database }
import ./views { PageSize, Why }
import ./writes

pub fn add_routes(edit router: http.Router<Text>) {
  router.write("POST /valves/:tag/report", report)
  router.write("POST /valves/:tag/clear", clear)
  router.read("GET /failures", list)
}

fn report(caller: SignedIn<Text>, request: Request, tag: Tag, why: Why) -> Response {
  writes.write(request, caller, :urgent, (state, tx) => {
    signature = access.signature(state, tx, :report)
    affected = state.board.report_failure(tag, Failure { reason: why.reason, reported: signature })
    Entry { event: :report(tag, why.reason, affected), signature }
  })
}

fn clear(caller: SignedIn<Text>, request: Request, tag: Tag, why: Why) -> Response {
  writes.write(request, caller, :routine, (state, tx) => {
    signature = access.signature(state, tx, :clear)
    affected = state.board.clear_failure(tag)
    Entry { event: :clear(tag, why.reason, affected), signature }
  })
}

data Wanted is http.Query { from: Text = "", limit: PageSize = 100 }
data Failures is Json { failures: List<FailedValve>, next: Text? }

fn list(caller: SignedIn<Text>, request: Request, wanted: Wanted) -> Failures {
  database.read(request, state => {
    access.check_reader(state, caller)
    page = state.board.failed_valves(wanted.from, wanted.limit)
    Failures { failures: page.items, next: page.next }
  })
}

// The valves that are out of production, and putting them back.
import json { Json }
import server/http { Request, Response, SignedIn }
import server/verbs { Verbs }
import ./access
import ./board { HeldValve }
import ./logbook { Entry }
import ./permits { Sighting }
import ./piping { Tag }
import ./state { database }
import ./views { PageSize, Seen }
import ./writes

pub fn add_routes(edit router: http.Router<Text>) {
  router.read("GET /valves", list)
  router.write("POST /valves/:tag/restore", restore)
}

data Wanted is http.Query { released: Bool? = none, from: Text = "", limit: PageSize = 100 }
data Valves is Json { valves: List<HeldValve>, next: Text? }

fn list(caller: SignedIn<Text>, request: Request, wanted: Wanted) -> Valves {
  database.read(request, state => {
    access.check_reader(state, caller)
    page = state.board.held_valves(wanted.released, wanted.from, wanted.limit)
    Valves { valves: page.items, next: page.next }
  })
}

fn restore(caller: SignedIn<Text>, request: Request, tag: Tag, seen: Seen) -> Response {
  writes.write(request, caller, :routine, (state, tx) => {
    signature = access.signature(state, tx, :operate)
    state.board.restore(tag, seen.position, signature.by)
    Entry { event: :restore(Sighting { tag, position: seen.position }), signature }
  })
}

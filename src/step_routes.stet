// The steps that people sign for on a permit. Each responds with the permit as it then is.
import json { Json }
import server/http { Request, Response, SignedIn }
import server/saved_state { Tx }
import server/verbs { Verbs }
import ./access { Action }
import ./board
import ./permits { Report, Step }
import ./piping { Position, Tag }
import ./refusals
import ./state { database, State }
import ./views { permit_view }

pub fn add_routes(edit router: http.Router<Text>) {
  router.write("POST /permits/:id/valves/:tag/set", set)
  router.write("POST /permits/:id/valves/:tag/verify", verify)
}

// An operator says what they see, so that the service can catch a valve that's the wrong way.
data Seen is Json { position: Position }

fn set(caller: SignedIn<Text>, request: Request, id: Str, tag: Tag, seen: Seen) -> Response {
  step = Step.set(Report { tag, position: seen.position })
  database.write(request, caller, (state, tx) => sign(edit state, edit tx, :operate, id, step))
}

fn verify(caller: SignedIn<Text>, request: Request, id: Str, tag: Tag, seen: Seen) -> Response {
  step = Step.verify(Report { tag, position: seen.position })
  database.write(request, caller, (state, tx) => sign(edit state, edit tx, :operate, id, step))
}

fn sign(edit state: State, edit tx: Tx, action: Action, id: Str, step: Step) -> Response {
  signature = access.signature(state, tx, action)
  permit = state.board.take_step(id, step, signature) catch board.Refusal(refusal) {
    return refusals.response_to(refusal)
  }

  http.json_of(200, permit_view(id, permit))
}

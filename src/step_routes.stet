// The steps that people sign for on a permit. Each responds with the permit as it then is.
import json { Json }
import server/http { Request, Response, SignedIn }
import server/verbs { Verbs }
import ./access
import ./logbook { Entry }
import ./permits { Reason, Sighting, Step, Transfer }
import ./piping { Tag }
import ./state { database }
import ./views { Seen, Why }
import ./writes

pub fn add_routes(edit router: http.Router<Text>) {
  router.write("POST /permits/:id/valves/:tag/set", set)
  router.write("POST /permits/:id/valves/:tag/verify", verify)
  router.write("POST /permits/:id/issue", issue)
  router.write("POST /permits/:id/accept", accept)
  router.write("POST /permits/:id/finish", finish)
  router.write("POST /permits/:id/cancel", cancel)
  router.write("POST /permits/:id/stop", stop)
  router.write("POST /permits/:id/transfer", transfer)
}

fn set(caller: SignedIn<Text>, request: Request, id: Str, tag: Tag, seen: Seen) -> Response {
  sign(caller, request, id, :set(Sighting { tag, position: seen.position }))
}

fn verify(caller: SignedIn<Text>, request: Request, id: Str, tag: Tag, seen: Seen) -> Response {
  sign(caller, request, id, :verify(Sighting { tag, position: seen.position }))
}

data Recipient is Json { crew_lead: Text }

fn issue(caller: SignedIn<Text>, request: Request, id: Str, recipient: Recipient) -> Response {
  writes.write_permit(request, caller, :routine, (state, tx) => {
    signature = access.signature(state, tx, :issue)
    step = Step.issue(access.crew_lead(state, tx, recipient.crew_lead))
    state.board.sign_step(id, step, signature)
    Entry { event: :step(id, step), signature }
  })
}

fn accept(caller: SignedIn<Text>, request: Request, id: Str) -> Response {
  sign(caller, request, id, :accept)
}

fn finish(caller: SignedIn<Text>, request: Request, id: Str) -> Response {
  sign(caller, request, id, :finish)
}

fn cancel(caller: SignedIn<Text>, request: Request, id: Str) -> Response {
  sign(caller, request, id, :cancel)
}

fn stop(caller: SignedIn<Text>, request: Request, id: Str, why: Why) -> Response {
  sign(caller, request, id, :stop(why.reason))
}

data Destination is Json { to: Text, reason: Reason }

fn transfer(caller: SignedIn<Text>, request: Request, id: Str, body: Destination) -> Response {
  writes.write_permit(request, caller, :urgent, (state, tx) => {
    signature = access.signature(state, tx, :transfer)
    moved = Transfer { from: id, to: body.to, reason: body.reason }
    state.board.transfer(moved, signature)
    Entry { event: :transfer(moved), signature }
  })
}

fn sign(caller: SignedIn<Text>, request: Request, id: Str, step: Step) -> Response {
  writes.write_permit(request, caller, writes.urgency_of(step), (state, tx) => {
    signature = access.signature(state, tx, access.action_for(step))
    state.board.sign_step(id, step, signature)
    Entry { event: :step(id, step), signature }
  })
}

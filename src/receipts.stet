// The reply to a write on a permit. The store keeps what a write returns, and gives it to each
// retry for a day, by when the shift may be over and another crew may rely on the valves. So a
// write returns only a receipt, and the permit is read afresh for each reply.
import json
import server/http { Request, Response }
import ./state { database }
import ./views { PermitView, permit_view }

pub fn for_permit(status: u16, id: Str) -> Response {
  http.json(status, json.object().put("id", id).finish())
}

// Turns a receipt into its permit as it is now, and leaves a refusal as it is. It needn't check the
// caller's role, since a change of role withholds their receipts.
pub fn reply(request: Request, take outcome: Response) -> Response {
  if outcome.status >= 400 { return outcome }
  id = json.parse(outcome.bytes() else panic("a receipt has a body")).at("id").text()
  now = Clock.now()
  view = database.read(request, state => {
    permit = state.board.permit(id) else panic("a permit is never dropped")
    restoration = if permit.is_live() { none } else { some(state.board.restoration(permit.plan)) }
    PermitView { ..permit_view(id, permit, now), restoration }
  })

  response = http.json_of(outcome.status, view)
  if outcome.is_repeat { response.as_repeat() } else { response }
}

// The reply to a write on a permit, or to a take. The store keeps what a write returns, and gives
// it to each retry for a day, by when the shift may be over and another crew may rely on the
// valves. So a write returns only a receipt, and the board is read afresh for each reply.
import error
import json
import server/http { Request, Response, SignedIn }
import ./board { Move }
import ./logbook { Event }
import ./piping { Tag }
import ./refusals
import ./state { database }
import ./views { Instruction, PermitView, permit_view }

pub fn for_event(event: Event) -> Response {
  match event {
    :submit(id) => for_permit(201, id)
    :step(id, _) => for_permit(200, id)
    :transfer(transfer) => for_permit(200, transfer.from)
    :take_valve(_, _) | :give_back(_, _) | :restore(_) => http.empty(204)
    :report(_, _, _) | :clear(_, _, _) | :role(_, _) | :piping => http.empty(204)
  }
}

fn for_permit(status: u16, id: Str) -> Response {
  http.json(status, json.object().put("id", id).finish())
}

// Turns a receipt into its permit as it is now, and leaves a refusal as it is. It needn't check the
// caller's role, since a change of role withholds their receipts.
pub fn reply(request: Request, take outcome: Response) -> Response {
  if outcome.status >= 400 { return outcome }
  id = json.parse(outcome.bytes() else panic("a receipt has a body")).at("id").text()
  now = Clock.now()
  view = database.read(request, state => {
    permit = state.board.permit(id) else panic("a permit is never dropped")
    restoration = if permit.is_live() { none } else { state.board.restoration(id) }
    PermitView { ..permit_view(state.board, id, permit, now), restoration }
  })

  in_place_of(outcome, http.json_of(outcome.status, view))
}

// Makes the write that takes a valve, or its retry. The reply tells the caller to go ahead only if
// they still have the valve for the move that they asked for.
pub fn reply_to_take(
  request: Request,
  caller: SignedIn<Text>,
  tag: Tag,
  permit: Text?,
  write: fn() -> Response fails error.Error,
) -> Response {
  outcome = write() catch e {
    // A retry gets this after a change of role, and it could pass for leave to go ahead.
    if e.cause is :already_done and own_move(request, caller, tag, permit) is none {
      return refusals.response_to(:not_taken)
    }

    fail e
  }

  if outcome.status >= 400 { return outcome }
  move = own_move(request, caller, tag, permit) else return refusals.response_to(:not_taken)
  in_place_of(outcome, http.json_of(200, Instruction { tag, position: move.position }))
}

// The move that the caller has this valve for now, if it's the one that they asked for.
fn own_move(request: Request, caller: SignedIn<Text>, tag: Tag, permit: Text?) -> Move? {
  taken = try database.read(request, state => state.board.take_of(tag))
  if taken.by.id == caller.id and taken.move.permit == permit { taken.move } else { none }
}

fn in_place_of(receipt: Response, take response: Response) -> Response {
  if receipt.is_repeat { response.as_repeat() } else { response }
}

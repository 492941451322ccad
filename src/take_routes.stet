// Taking a valve before moving it, and giving it back.
import server/http { Request, Response, SignedIn }
import server/verbs { Verbs }
import ./access
import ./logbook { Entry }
import ./piping { Tag }
import ./receipts
import ./state { database }
import ./writes

pub fn add_routes(edit router: http.Router<Text>) {
  router.write("POST /permits/:id/valves/:tag/take", take_to_set)
  router.write("POST /valves/:tag/take", take_to_restore)
  router.write("POST /valves/:tag/give-back", give_back)
}

fn take_to_set(caller: SignedIn<Text>, request: Request, id: Text, tag: Tag) -> Response {
  take_valve(caller, request, tag, id)
}

fn take_to_restore(caller: SignedIn<Text>, request: Request, tag: Tag) -> Response {
  take_valve(caller, request, tag, none)
}

fn take_valve(caller: SignedIn<Text>, request: Request, tag: Tag, permit: Text?) -> Response {
  receipts.reply_to_take(request, caller, tag, permit, () => {
    writes.write(request, caller, :routine, (state, tx) => {
      signature = access.signature(state, tx, :operate)
      move = state.board.take_valve(tag, permit, signature.by)
      Entry { event: :take_valve(tag, move), signature }
    })
  })
}

fn give_back(caller: SignedIn<Text>, request: Request, tag: Tag) -> Response {
  writes.write(request, caller, :routine, (state, tx) => {
    signature = access.signature(state, tx, :give_back)
    move = state.board.give_back(tag, signature.by, access.may_end_any_take(state, tx))
    Entry { event: :give_back(tag, move), signature }
  })
}

// How a route changes the State: it's refused, or else logged and given a receipt. Only
// server/members writes any other way, for a join, a login or a logout.
//
// Routine writes leave memory for the urgent ones. The store's own reserve is only for small
// changes. Once 70% of the limit is in use it refuses a busy caller's idempotency keys, and from
// 75% it stops any request that needs much memory.
import error
import runtime
import server/http { Request, Response }
import server/saved_state
import ./board
import ./logbook { Entry }
import ./permits { Step }
import ./receipts
import ./refusals
import ./state { database, State }

// An urgent write has to go through even when memory is full.
pub type Urgency = routine | urgent

pub table urgency_of(step: Step) -> Urgency {
  :stop(_) or :finish or :cancel                => :urgent
  :set(_) or :verify(_) or :issue(_) or :accept => :routine
}

// What the data and the board's reserve may take of the limit. The rest of the 70% is for the log
// lines and keys of stops and reports, which can be made again and again.
const routine_percent = 60

// A route's own part in a write, which returns its line for the log. It has to get the signature
// itself, since the proof of `State.rules` only sees a test of the role that's made inside it.
pub type Change = saved_state.Edit<State, Entry, board.Refusal>

// As with the store's own limit, a request that's refused anyway or is a retry doesn't get 507.
pub inline fn write(
  request: Request,
  by: any saved_state.Author,
  urgency: Urgency,
  change: Change,
) -> Response {
  spare = spare_bytes()
  database.write(request, by, (state, tx) => {
    if urgency is :urgent { tx.allow_when_full() }
    entry = change(edit state, edit tx) catch board.Refusal(refusal) {
      return refusals.response_to(refusal)
    }

    receipt = receipts.for_event(entry.event)
    state.record(edit tx, entry)
    if urgency is :routine { check_reserve(state, spare) }
    receipt
  })
}

// A write that responds with its permit as it then is.
pub inline fn write_permit(
  request: Request,
  by: any saved_state.Author,
  urgency: Urgency,
  change: Change,
) -> Response {
  receipts.reply(request, write(request, by, urgency, change))
}

// For a join, which is routine. Logins and logouts have to go through, so they don't ask.
pub fn check_room() { check_reserve(database.state(), spare_bytes()) }

// It's none if there's no limit, as in a test.
fn spare_bytes() -> Int? {
  try runtime.read(:memory_limit) / 100 * routine_percent - try runtime.read(:memory_long_lived)
}

fn check_reserve(state: State, spare: Int?) {
  if spare is some(bytes) and bytes < state.board.reserve() {
    refusal = error.new(507, "the rest of STET_MEMORY is kept for urgent writes", code: "memory")
    fail error.with_client_message(refusal, "there's no room to save it")
  }
}

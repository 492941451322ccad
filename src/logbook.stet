// Everything that anyone has signed for. A permit has only its latest issue, and a restored valve
// leaves the board, so this is the only record of earlier shifts and of who restored what.
import server/store
import ./board { Move }
import ./permits { Person, Reason, Sighting, Signature, Step, Transfer }
import ./piping { Tag }
import ./state { Role }

pub type Event =
  | submit(permit: Text)
  | step(permit: Text, step: Step)
  | restore(Sighting)
  | role(person: Person, role: Role?)
  | piping
  | take_valve(tag: Tag, move: Move)
  | give_back(tag: Tag, move: Move)
  | report(tag: Tag, reason: Reason, permits: List<Text>)
  | clear(tag: Tag, reason: Reason, permits: List<Text>)
  | transfer(Transfer)

pub data Entry { event: Event, signature: Signature }

pub fn Event.permit(self) -> Text? {
  match self {
    :submit(id) | :step(id, _) => id
    :take_valve(_, move) | :give_back(_, move) => move.permit
    :transfer(transfer) => transfer.from
    :restore(_) | :role(_, _) | :piping | :report(_, _, _) | :clear(_, _, _) => none
  }
}

// The permits whose logs show it.
fn Event.affected_permits(self) -> List<Text> {
  match self {
    :report(_, _, ids) | :clear(_, _, ids) => ids
    :transfer(transfer) => [transfer.from, transfer.to]
    else => if @permit() is some(id) { [id] } else { [] }
  }
}

pub data EntryIndexes { permit: store.Index<Text> }

pub EntryIndexes is store.Indexes<Text, Entry> {
  fn add_keys(edit self, _id: Text, entry: Entry) {
    for id in entry.event.affected_permits() { @permit.add(id) }
  }
}

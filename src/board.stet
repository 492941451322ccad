// The permit board. Its tables can be edited only by the methods here.
import server/store
import ./piping { Flaw, Piping }

pub type Refusal = invalid_piping(List<Flaw>)

// The piping is one row, so that a change which leaves it alone doesn't copy it.
const piping_key = 0

pub type Board { drawings: store.Table<Int, Piping> = store.Table() }
pub Board is store.Tables { may edit }

pub fn Board.new() -> Board { Board {} }

pub fn Board.piping(self) -> Piping? { @drawings.get(piping_key) }

pub fn Board.replace_piping(edit self, take piping: Piping) {
  flaws = piping.flaws()
  if not flaws.is_empty() { fail Refusal.invalid_piping(flaws) }
  @drawings.put(piping_key, piping)
}

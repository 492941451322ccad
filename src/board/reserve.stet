// The memory to keep free, so that every live permit can be stopped, have each of its valves
// reported, and end. Each figure is what was measured with the longest names, plus a margin.
part of board

// A report rewrites each live permit that lists its valve, and its line in the log names them all.
const bytes_per_permit = 8_000
const bytes_per_name = 400
const bytes_per_setting = 2_400

// A wait is one valve's waiting for one vent. An end saves some, and its reply goes
// through them, as well as the held valves and the permits whose work it has inherited.
const bytes_per_saved_wait = 200
const bytes_per_shown_wait = 500
const bytes_per_hold = 1_000
const bytes_per_transfer = 3_000

// The indexes keep each total under this one key.
const total_key = 0

pub fn Board.reserve(self) -> Int {
  open = @holds.count_by(it => it.open_first, rank_of(:open))
  closed = @holds.size() - open
  new_waits = min(@permits.sum_by(it => it.waits_to_leave, total_key), open * closed)
  shown_waits = min(@holds.sum_by(it => it.waits, total_key) + new_waits, closed * max_shown_waits)
  @permits.sum_by(it => it.reserve, total_key)
    + new_waits * bytes_per_saved_wait
    + shown_waits * bytes_per_shown_wait
    + @holds.size() * bytes_per_hold
}

fn reserve_for(permit: Permit) -> Size {
  if permit.transferred_to is not none { return bytes_per_transfer }
  if not permit.is_live() { return 0 }
  names = permit.plan.work.size + permit.plan.close.size + permit.plan.open.size
  bytes_per_permit + names * bytes_per_name + permit.settings.size * bytes_per_setting
}

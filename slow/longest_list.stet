// The largest restoration. A vent has room for five plans' valves, so 83 plans fill a drawing with
// 16,600 valves, which wait for 200 each of its 3,400 vents.
import ./support/backlog

fn main() { backlog.run_wide(83) }

// As many vents as a drawing can have are left open behind the same 200 valves.
import ./support/backlog

fn main() { backlog.run_deep(99) }

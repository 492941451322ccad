// The same 200 valves wait for 8,400 vents, and every reply that shows them can still be sent.
import ./support/backlog

fn main() { backlog.run_deep(42) }

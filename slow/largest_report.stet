// A report that rewrites more than the store's usual 64 MiB.
import ./support/backlog

fn main() { backlog.run_report(110) }

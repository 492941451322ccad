// Memory is filled by one operator's small writes, with over 100,000 idempotency keys.
import /test/support/emergency
import /test/support/memory { until_full, use_keys }

fn main() {
  emergency.run("256M", crew => until_full(_ => use_keys(crew, 5_000)))
}

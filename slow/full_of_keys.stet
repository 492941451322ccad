// Memory is filled by one operator's small writes, with over 100,000 idempotency keys.
import /test/support/emergency
import /test/support/tanks { until_full }

fn main() {
  emergency.run("256M", crew => until_full(_ => crew.use_keys(5_000)))
}

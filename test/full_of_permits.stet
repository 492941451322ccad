// Memory is filled by live permits that share their valves, so a report rewrites nearly all of it.
import ./support/drawing { Plan }
import ./support/emergency
import ./support/memory { until_full }
import ./support/tanks { tank }

fn main() {
  plan = Plan { ..tank(0), work: List.filled(200, tank(0).work[0]) }
  emergency.run("128M", crew => until_full(_ => _ = crew.submit(plan)))
}

// Memory is filled by permits whose ends each leave 200 valves closed for 200 vents. That takes far
// more than the permits do.
import /test/support/drawing { Plan }
import /test/support/emergency
import /test/support/memory { until_full }
import /test/support/tanks { tank }

fn main() {
  emergency.run("200M", crew => {
    until_full(number => {
      plan = tank(number % 40)
      crew.isolate(crew.submit(plan), Plan { ..plan, open: [] })
    })
  })
}

// Memory is filled by isolated permits that share their valves, and then by ones that have ended.
import /test/support/emergency
import /test/support/memory { fill_memory }
import /test/support/tanks { tank }

fn main() {
  emergency.run("300M", crew => {
    for _ in 0..40 { crew.isolate(crew.submit(tank(0)), tank(0)) }
    _ = crew.submit(tank(1))
    fill_memory(crew, tank(1))
  })
}

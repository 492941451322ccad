// The tests in scenes/ run the real server on a simulated network, disk and clock, with a file for
// each subject. What they share is in scenes/crew.tests and scenes/calls.tests.
import server/scenarios

pub fn with_server(scene: fn()) {
  scenarios.run(main, settings: ["ADMIN_NAME=root", "ADMIN_PASSWORD=root password"], scene)
}

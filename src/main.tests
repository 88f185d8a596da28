// Starts the real server on a simulated network, disk and clock. The tests that use it are in
// scenes/, with a file for each subject.
import server/scenarios

pub fn with_server(scene: fn()) {
  scenarios.run(main, settings: ["ADMIN_NAME=admin", "ADMIN_PASSWORD=admin password"], scene)
}

// Tests of the whole server. Each file in routes/ has the scenes for its own routes.
import server/scenarios

// Runs the real server on a simulated network, disk and clock, which starts just after 09:00 UTC on
// Monday 2027-03-01.
pub fn with_server(scene: fn()) {
  scenarios.run(main, settings: ["ADMIN_NAME=root", "ADMIN_PASSWORD=root password"], scene)
}

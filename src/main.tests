// Runs the real main on a simulated network, disk and clock, for the tests in src/scenes.
import server/scenarios
import ./scenes/client { sign_in_staff, tokens_for }

// Starts the server, with a member of staff signed in on the connection "desk".
pub fn with_server(scenario: fn()) {
  agents = tokens_for(["amal", "amala", "bilal", "chen"])
  settings: List<Text> = [
    "--listen",
    "127.0.0.1:8090",
    "STAFF_TOKENS=desk:token-made-up-for-desk",
    agents,
  ]
  scenarios.run(main, settings: settings, () => {
    sign_in_staff("desk")
    scenario()
  })
}

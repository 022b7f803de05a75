// Runs the real server on a simulated network, disk and clock, for the tests in scenes/. These are
// here because no other test module can name `main`.
import server/scenarios

// The server starts on an empty disk, and its one account is "admin".
pub fn with_server(scene: fn()) {
  scenarios.run(main, settings: ["ADMIN_NAME=admin", "ADMIN_PASSWORD=admin password"], scene)
}

// The disk has these files, and the scene starts the server itself.
pub fn with_stopped_server(files: [(Str, [u8])], scene: fn()) {
  scenarios.run(main, autostart: false, files: files, scene)
}

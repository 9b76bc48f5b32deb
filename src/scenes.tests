// What the tests that run the real main share. It runs on a simulated disk, network and clock.
import server/scenarios
import ./main

// Runs `scene` while a server with these extra options is listening.
pub fn with_server(options: [Str] = [], scene: fn()) {
  scenarios.run(main.main, settings: ["--listen", "127.0.0.1:8090"] + options, scene)
}

// Sends text on the named connection, which stays open, and returns what arrives within a second.
pub fn send(connection: Str, text: Str) -> Text {
  scenarios.write_bytes(connection, text, 1s).bytes().utf8_lossy()
}

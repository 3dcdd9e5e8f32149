// Runs the real main on a simulated network and clock. The tests that do so are called scenes, and
// are in scenes/, with a file for each topic.
import server/scenarios { write_bytes_until }

pub fn with_server(scenario: fn()) {
  scenarios.run(main, settings: ["--listen", "127.0.0.1:8090", "--workers", "2"], scenario)
}

// Sends text on the named connection, and returns the lines that arrive before the server closes
// it.
pub fn call(connection: Str, text: [u8]) -> List<Text> {
  reply = write_bytes_until(connection, text, 30s, _ => false)
  expect reply.is_closed()
  reply.bytes().utf8_lossy().lines().map(line => "{line}")
}

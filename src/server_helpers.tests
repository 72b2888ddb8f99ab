// Helpers that run a server on a simulated network and clock, for the other tests.
import server/scenarios { write_bytes }
import ./wire { summaries }

pub fn with_server(main: concurrent fn() -> u8, options: [Str] = [], scenario: fn()) {
  scenarios.run(main, settings: ["--listen", "127.0.0.1:8090"] + options, scenario)
}

// Writes on the named connection, which stays open, and summarizes what arrives.
pub fn write(connection: Str, text: Str) -> List<Text> {
  summaries(write_bytes(connection, text, 1s).bytes().utf8_lossy())
}

pub fn send(connection: Str, lines: [Text]) -> List<Text> {
  write(connection, lines.map(line => "{line}\n").join(""))
}

pub fn arrived(connection: Str) -> List<Text> { write(connection, "") }

// A scene reports a close only once, and its next write opens a new connection.
pub fn is_open(connection: Str) -> Bool { not write_bytes(connection, "", 100ms).is_closed() }

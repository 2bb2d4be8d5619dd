// Helpers for the tests that run the real main on a simulated network, disk and clock. A test names
// each connection for its person and device, as in "ann/phone".
import server/scenarios { write_bytes }

pub const settings: List<Text> = ["--listen", "127.0.0.1:8090", "--tokens", "tokens"]

pub fn token_of(person: Str) -> Text { "the-secret-token-of-{person}" }

pub fn tokens_file(people: [Str] = ["ann", "bob", "cat", "dan", "eve"]) -> Text {
  people.map(person => "{person} 0 {token_of(person)}\n").join("")
}

// Sends a line, and returns the lines that arrive soon after, with " | " between them.
pub fn send(connection: Str, line: Str) -> Text { exchange(connection, "{line}\n") }

// Returns the lines that have arrived, in the same way.
pub fn heard(connection: Str) -> Text { exchange(connection, "") }

fn exchange(connection: Str, text: Str) -> Text {
  write_bytes(connection, text, 200ms).bytes().utf8_lossy().trim_end().replace("\n", " | ")
}

// Signs in on a new connection, and returns what the server says.
pub fn hello(connection: Str) -> Text {
  (person, device) = connection.cut('/')
  send(connection, "HELLO {token_of(person)} {device else panic("no device")}")
}

pub fn sign_in(connections: [Str]) {
  for connection in connections { expect hello(connection) == "OK {connection.cut('/').0}" }
}

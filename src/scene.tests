// Helpers for the tests that run the real main on a simulated network, disk and clock. A test names
// each connection for its person and device, as in "ann/phone".
import tasks
import time
import server/scenarios { checkpoint, send_sigterm, start, wait, write_bytes, write_file }

pub const settings: List<Text> = ["--listen", "127.0.0.1:8090", "--tokens", "tokens"]

// ## Tokens

// These have tokens when a scene begins.
pub const usual_people: List<Text> = ["ann", "bob", "cat", "dan", "eve"]

pub fn token_of(person: Str) -> Text { "the-secret-token-of-{person}" }

pub fn tokens_file(people: [Text]) -> Text {
  people.map(person => "{person} 0 {token_of(person)}\n").join("")
}

// The server reads the file of tokens only as it starts.
pub fn restart_with_tokens(file: Str) {
  send_sigterm()
  write_file("tokens", file)
  start([])
}

pub fn restart_with_people(people: [Text]) { restart_with_tokens(tokens_file(people)) }

// ## Lines

pub const not_utf8: List<u8> = [0xff]

// Sends a line, and returns the lines that arrive soon after, with " | " between them.
pub fn send(connection: Str, line: [u8]) -> Text { exchange(connection, concat([line, "\n"])) }

// Returns the lines that have arrived, in the same way.
pub fn heard(connection: Str) -> Text { exchange(connection, "") }

fn exchange(connection: Str, bytes: [u8]) -> Text {
  write_bytes(connection, bytes, 200ms).bytes().utf8_lossy().trim_end().replace("\n", " | ")
}

pub fn all_hear(devices: [Text], lines: Str) {
  for device in devices { expect (device, heard(device)) == (device, lines) }
}

// ## Signing in and calling

// Signs in on a new connection, and returns what the server says.
pub fn hello(connection: Str) -> Text {
  (person, device) = connection.cut('/')
  send(connection, "HELLO {token_of(person)} {device else panic("no device")}")
}

pub fn sign_in(connections: [Str]) {
  for connection in connections { expect hello(connection) == "OK {connection.cut('/').0}" }
}

pub fn sign_in_phones(people: Str) {
  for person in people.words() { sign_in(["{person}/phone"]) }
}

pub fn connect_ann_and_bob() {
  sign_in(["ann/phone", "bob/phone"])
  expect send("ann/phone", "CALL bob") == "OK 1"
  expect send("bob/phone", "ANSWER 1") == "RING 1 ann bob | OK | CONNECTED 1 ann phone"
  expect heard("ann/phone") == "CONNECTED 1 bob phone"
}

// ## Missed calls

// Returns the person's missed calls without their times.
pub fn missed(connection: Str) -> Text {
  words = send(connection, "MISSED").words().list()
  words.filter(word => time.parse(word) is none).join(" ")
}

// Starts the server again, and returns each person's missed calls.
pub fn missed_after_restart(people: [Str]) -> List<Text> {
  start([])
  people.map(person => {
    sign_in(["{person}/laptop"])
    missed("{person}/laptop")
  })
}

// ## Time and shutdowns

// Waits until this many milliseconds after a checkpoint's time.
pub fn wait_until(start: Int, ms: Int) { wait(Duration.from_ms(start + ms - checkpoint().at)) }

// Stops the server while each phone is partway through its line, which it finishes 2 seconds into
// the shutdown. One with an empty line is idle. Returns all that each person's phone then hears.
pub fn stop_during(lines: [(Str, Str)]) -> Map<Text, Text> {
  var told = Map<Text, Text>()
  for (person, line) in lines { _ = write_bytes("{person}/phone", line, 10ms) }

  (_, replies) = tasks.all(
    () => send_sigterm(),
    () => {
      _ = tasks.sleep(2s)
      lines.map(
        ((person, line)) => write_bytes("{person}/phone", if line == "" { "" } else { "\n" }, 10ms)
      )
    },
  )

  for i, (person, _) in lines {
    told[person] =
      (replies[i].bytes() + write_bytes("{person}/phone", "", 10ms).bytes()).utf8_lossy()
  }

  told
}

// Tokens, the first line of a connection, and a person's devices.
import server/scenarios { close, wait, write_bytes }
import ../main { with_server }
import ../scene { heard, hello, not_utf8, restart_with_tokens, send, sign_in, token_of }

with scenarios

test "a device signs in with its owner's token, and may then stay silent" {
  with_server(() => {
    sign_in(["ann/phone", "ann/laptop"])
    wait(1h, jumps: 10)
    expect send("ann/phone", "PING") == "OK"
  })
}

test "nothing runs after a wrong token, or before a right one" {
  with_server(() => {
    guess = write_bytes("guesser", "HELLO wrong phone\nPING\n", 1s)
    expect guess.bytes() == "ERR bad_token\n" and guess.is_closed()

    early = write_bytes("stranger", "PING\nPING\n", 1s)
    expect early.bytes() == "ERR unknown_command\n" and early.is_closed()

    expect heard("silent") == ""
    wait(10s)
    expect heard("silent") == "BYE idle"
  })
}

// Returns the reply to a first line, which has to close the connection.
fn refusal_of(line: [u8]) -> Text {
  reply = write_bytes("newcomer", concat([line, "\nPING\n"]), 1s)
  expect reply.is_closed()
  reply.bytes().utf8_lossy()
}

test "a HELLO with a bad device name or the wrong number of words has bad arguments" {
  token = each(token_of("ann"), "wrong")
  line = each("HELLO {token} iPhone-15", "HELLO {token}", "HELLO {token} my phone", "HELLO")
  with_server(() => { expect refusal_of(line) == "ERR bad_arguments\n" })
}

fn bytes_of(words: [Text]) -> List<List<u8>> { words.map(word => copy word.bytes) }

test "the reply to any first line names the first thing that's wrong with it" {
  good_names = bytes_of(["phone", "x".repeat(32)])
  bad_names = bytes_of(["Phone", "a/b", "é", "x".repeat(33)]) + [not_utf8]
  verb = each("HELLO", " \tHELLO", "hello", "HELLOS", "PING")
  token = each(bytes_of([token_of("ann"), "wrong"]) + [not_utf8])
  device = each(good_names + bad_names)
  words = [copy verb.bytes, token, device, copy "more".bytes][..each(1..=4)]
  expected = if verb.trim() != "HELLO" {
    "ERR unknown_command\n"
  } else if words.size != 3 or bad_names.has(device) {
    "ERR bad_arguments\n"
  } else if token == not_utf8 {
    "ERR unknown_command\n"
  } else if token == "wrong" {
    "ERR bad_token\n"
  } else {
    "OK ann\n"
  }

  with_server(() => {
    reply = write_bytes("newcomer", concat([words.join(" "), "\n"]), 1s)
    expect reply.bytes().utf8_lossy() == expected
    expect reply.is_closed() == expected.starts_with("ERR")
  })
}

test "sending a HELLO slowly doesn't earn more time to sign in" {
  with_server(() => {
    for part in ["HELLO ", "the-secret"] {
      _ = write_bytes("slow", part, 100ms)
      wait(6s)
    }

    expect heard("slow") == "BYE idle"
  })
}

test "a HELLO is accepted just if all of it comes in 10 seconds, however it's split" {
  part_count = each(1, 2, 5)
  total = each(9s, 11s)
  with_server(() => {
    line = "HELLO {token_of("ann")} phone\n"
    var told = write_bytes("slow", "", 10ms).bytes()
    for part in line.bytes.chunks(line.size.ceil_div(part_count)) {
      wait(total / part_count)
      told.append(write_bytes("slow", part, 10ms).bytes())
    }

    expect told.utf8_lossy() == if total < 10s { "OK ann\n" } else { "BYE idle\n" }
  })
}

test "a token may be as long as a line has room for" {
  size = each(600, 16_384 - "HELLO  phone".size)
  with_server(() => {
    token = "x".repeat(size)
    restart_with_tokens("ann 0 {token}\n")
    expect send("fits", "HELLO {token} phone") == "OK ann"
    expect send("over", "HELLO {token} phone".pad_end(16_385)) == "BYE too_long"
  })
}

test "a token that the file has as a hash signs in, and the hash itself doesn't" {
  hex = "ea46d37205b5e11f6c5c10e432b44793b9ccae4be836d657e0b51c89d93f19f5"  // of Ann's token
  with_server(() => {
    restart_with_tokens("ann 0 sha256:{hex}\n")
    expect hello("ann/phone") == "OK ann"
    for guess in [hex, "sha256:{hex}"] {
      expect refusal_of("HELLO {guess} laptop") == "ERR bad_token\n"
    }
  })
}

test "a device that signs in again replaces its old connection" {
  with_server(() => {
    sign_in(["ann/phone", "bob/phone"])
    expect send("again", "HELLO {token_of("ann")} phone") == "OK ann"
    last = write_bytes("ann/phone", "", 1s)
    expect last.bytes() == "BYE replaced\n" and last.is_closed()
    expect send("again", "PING") == "OK" and send("bob/phone", "PING") == "OK"
  })
}

test "a person has up to 16 devices at a time" {
  with_server(() => {
    for i in 0..16 { sign_in(["ann/d{i}"]) }
    expect hello("ann/extra") == "ERR too_many_devices"
    expect send("again", "HELLO {token_of("ann")} d0") == "OK ann"
    close("ann/d1")
    sign_in(["ann/spare"])
  })
}

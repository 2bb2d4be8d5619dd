// These tests run the real main on a simulated network and clock, so a wait takes no time and a
// race can be repeated.
import server/scenarios { checkpoint, close, send_sigterm, start, wait, write_bytes, write_file }
import ./scene { heard, hello, send, sign_in, token_of }

with scenarios

fn with_server(scenario: fn()) {
  scenarios.run(
    main,
    settings: scene.settings.map(setting => setting[..]),
    files: [("tokens", scene.tokens_file())],
    scenario,
  )
}

// ## Connections

test "a device signs in with its owner's token, and may then stay silent" {
  with_server(() => {
    sign_in(["ann/phone", "ann/laptop"])
    wait(1h, jumps: 10)
    expect send("ann/phone", "PING") == "OK"
  })
}

test "nothing runs after a wrong token, or before a right one" {
  with_server(() => {
    guess = write_bytes("guesser", "HELLO wrong phone\nPING\n", 1s)
    expect guess.bytes() == "ERR bad_token\n" and guess.is_closed()

    early = write_bytes("stranger", "PING\nPING\n", 1s)
    expect early.bytes() == "ERR unknown_command\n" and early.is_closed()

    expect heard("silent") == ""
    wait(10s)
    expect heard("silent") == "BYE idle"
  })
}

test "a line that isn't a command, or is too long, closes the connection" {
  with_server(() => {
    sign_in(["ann/phone", "ann/laptop"])
    reply = write_bytes("ann/phone", "PING\nDANCE\nPING\n", 1s)
    expect reply.bytes() == "OK\nERR unknown_command\n" and reply.is_closed()
    expect send("ann/laptop", "x".repeat(16_385)) == "BYE too_long"
  })
}

test "a device that signs in again replaces its old connection" {
  with_server(() => {
    sign_in(["ann/phone", "bob/phone"])
    expect send("again", "HELLO {token_of("ann")} phone") == "OK ann"
    last = write_bytes("ann/phone", "", 1s)
    expect last.bytes() == "BYE replaced\n" and last.is_closed()
    expect send("again", "PING") == "OK" and send("bob/phone", "PING") == "OK"
  })
}

test "a person has up to 16 devices at a time" {
  with_server(() => {
    for i in 0..16 { sign_in(["ann/d{i}"]) }
    expect hello("ann/extra") == "ERR too_many_devices"
    expect send("again", "HELLO {token_of("ann")} d0") == "OK ann"
    close("ann/d1")
    sign_in(["ann/spare"])
  })
}

test "a shutdown says goodbye, and doesn't wait for an idle device" {
  with_server(() => {
    sign_in(["ann/phone"])
    since = checkpoint()
    send_sigterm()
    expect since.exit_codes() == [0] and checkpoint().at - since.at < 1000
    expect heard("ann/phone") == "BYE shutdown"
  })
}

test "the server won't start with a name that the protocol can't carry" {
  with_server(() => {
    send_sigterm()
    write_file("tokens", scene.tokens_file(["ann", "Bob"]))
    since = checkpoint()
    start([])
    expect since.exit_codes() == [2]
  })
}

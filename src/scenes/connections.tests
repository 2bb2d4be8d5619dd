// Reading lines, and when a connection is closed.
import server/scenarios { write_bytes }
import ../main { with_server }
import ../scene {
  connect_ann_and_bob, heard, not_utf8, restart_with_people, send, sign_in, sign_in_phones,
  usual_people,
}

with scenarios

// ## Lines

test "a line that isn't a command, or is too long, closes the connection" {
  with_server(() => {
    sign_in(["ann/phone", "ann/laptop"])
    reply = write_bytes("ann/phone", "PING\nDANCE\nPING\n", 1s)
    expect reply.bytes() == "OK\nERR unknown_command\n" and reply.is_closed()
    expect send("ann/laptop", "x".repeat(16_385)) == "BYE too_long"
  })
}

test "a request with bad arguments is refused, and the connection stays open" {
  with_server(() => {
    sign_in(["ann/phone"])
    for request in ["CALL", "CALL Bob", "CALL a b", "ANSWER -1", "HANGUP 99999999999999999999"] {
      expect send("ann/phone", request) == "ERR bad_arguments"
    }
  })
}

test "a blank line or a request that isn't UTF-8 is refused, and the call goes on" {
  with_server(() => {
    connect_ann_and_bob()
    for line in [concat(["SAY 1 caf", [0xc3]]), [], [' ', ' '], concat(["CALL b", not_utf8])] {
      expect send("ann/phone", line) == "ERR bad_arguments"
    }

    expect heard("bob/phone") == ""
    expect send("ann/phone", "SAY 1 hi") == "OK" and heard("bob/phone") == "MESSAGE 1 hi"

    last = write_bytes("ann/phone", concat([not_utf8, "\n"]), 1s)
    expect last.bytes() == "ERR unknown_command\n" and last.is_closed()
    expect heard("bob/phone") == "ENDED 1 disconnected"
  })
}

// Returns the bytes that Bob is sent for a line of Ann's that ends in CR LF.
fn relayed(line: Str) -> List<u8> {
  expect write_bytes("ann/phone", "{line}\r\n", 200ms).bytes() == "OK\n"
  write_bytes("bob/phone", "", 200ms).bytes()
}

test "a request may end in CR LF, and only LF ends one of the server's lines" {
  with_server(() => {
    sign_in_phones("ann bob cat dan eve")
    expect write_bytes("ann/phone", "CALL bob\r\n", 200ms).bytes() == "OK 1\n"
    expect write_bytes("bob/phone", "ANSWER 1\r\n", 200ms).bytes()
      == "RING 1 ann bob\nOK\nCONNECTED 1 ann phone\n"
    expect heard("ann/phone") == "CONNECTED 1 bob phone"
    expect relayed("SAY 1 hi") == "MESSAGE 1 hi\n"
    expect relayed("SAY 1 a\u{2028}b") == "MESSAGE 1 a\u{2028}b\n"
    expect relayed("SAY 1 ".pad_end(16_384, 'x')) == "MESSAGE 1 ".pad_end(16_388, 'x') + "\n"
  })
}

// ## Devices that fall behind

// Long names make long lines, so fewer calls are needed.
const pests = List.filled_by(30, i => "pest{i}".pad_end(32, 'x'))

fn restart_with_pests() {
  restart_with_people(usual_people + pests)
  for pest in pests { sign_in(["{pest}/phone"]) }

  expect send("{pests[0]}/phone", "GROUP {pests[0]} bob") == "OK"
}

// Places and cancels 3,000 calls to Bob, whose lines are more than an outbox and a socket hold.
fn pester_bob() {
  for i, pest in pests {
    requests = List.filled_by(100, n => "CALL {pests[0]}/{pests[0]}\nHANGUP {i * 100 + n + 1}")
    expect send("{pest}/phone", requests.join("\n")).contains("OK {i * 100 + 100} ")
  }
}

test "a call isn't left ringing a device that has fallen too far behind to be told of it" {
  set_time_limit(120s)
  with_server(() => {
    restart_with_pests()
    sign_in(["ann/phone", "bob/phone"])
    pester_bob()
    expect send("ann/phone", "CALL bob") == "OK 3001 | FAILED 3001 offline"
    expect heard("bob/phone").ends_with("BYE too_slow")
  })
}

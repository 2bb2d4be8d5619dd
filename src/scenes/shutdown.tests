// What a shutdown does to devices, to calls in progress and to missed calls.
import server/scenarios {
  checkpoint, close, send_sigterm, set_disk_fault, start, wait, write_bytes,
}
import ../main { call_desk, with_desk, with_grace, with_server }
import ../scene { heard, missed, missed_after_restart, send, sign_in, sign_in_phones, stop_during }

with scenarios

test "a shutdown says goodbye, and doesn't wait for an idle device" {
  with_server(() => {
    sign_in(["ann/phone"])
    since = checkpoint()
    send_sigterm()
    expect since.exit_codes() == [0] and checkpoint().at - since.at < 1000
    expect heard("ann/phone") == "BYE shutdown"
  })
}

// ## Ringing calls

test "a call that's ringing at a shutdown is missed" {
  with_server(() => {
    sign_in(["ann/phone", "bob/phone"])
    expect send("ann/phone", "CALL bob") == "OK 1"
    since = checkpoint()
    simulate(only: [], () => send_sigterm())
    expect since.exit_codes() == [0]

    start([])
    sign_in(["bob/laptop"])
    expect missed("bob/laptop") == "OK 1 | MISSED 1 ann bob"
  })
}

const sign_in_orders: List<Text> = [
  "ann bob cat", "ann cat bob", "bob ann cat", "bob cat ann", "cat ann bob", "cat bob ann",
]

test "a shutdown doesn't pass a call on to a stand-in, whoever signed in first" {
  order = each(sign_in_orders)
  with_server(() => {
    sign_in_phones(order)
    expect send("bob/phone", "FORWARD offline cat") == "OK"
    expect send("ann/phone", "CALL bob") == "OK 1"
    send_sigterm()
    expect heard("cat/phone") == "BYE shutdown"
    expect missed_after_restart(["bob", "cat"]) == ["OK 1 | MISSED 1 ann bob", "OK 0"]
  })
}

test "a call that had been passed on before a shutdown is missed by those that it had reached" {
  with_server(() => {
    sign_in(["bob/phone"])
    expect send("bob/phone", "FORWARD offline cat") == "OK"
    close("bob/phone")
    sign_in_phones("cat dan ann")
    expect send("cat/phone", "FORWARD offline dan") == "OK"
    expect send("ann/phone", "CALL bob") == "OK 1" and heard("cat/phone") == "RING 1 ann bob"
    send_sigterm()
    expect missed_after_restart(["bob", "cat", "dan"])
      == ["OK 1 | MISSED 1 ann bob", "OK 1 | MISSED 2 ann bob", "OK 0"]
  })
}

test "whatever happens during a shutdown, a call is missed by just those that it had reached" {
  order = each("ann bob cat dan", "dan cat bob ann")
  rung_for = each(1s, 29s)  // With the second, Bob's time runs out during the shutdown.
  anns = each("", "PING", "HANGUP 1")
  bobs = each("", "PING", "DECLINE 1", "CALL cat")
  dans = each("", "CALL bob", "CALL cat")
  with_server(() => {
    sign_in_phones(order)
    for condition in ["offline", "no_answer", "busy", "declined"] {
      expect send("bob/phone", "FORWARD {condition} cat") == "OK"
    }

    expect send("ann/phone", "CALL bob") == "OK 1"
    wait(rung_for)
    told = stop_during([("bob", bobs), ("dan", dans), ("ann", anns), ("cat", "")])
    expect told.all((_, lines) => lines.ends_with("BYE shutdown\n"))
    expect told["cat"] == "BYE shutdown\n"
    expect told["dan"] == if dans == "" { "BYE shutdown\n" } else { "ERR down\nBYE shutdown\n" }

    has_declined = bobs == "DECLINE 1" and rung_for == 1s
    expect missed_after_restart(["ann", "bob", "cat", "dan"])
      == ["OK 0", if has_declined { "OK 0" } else { "OK 1 | MISSED 1 ann bob" }, "OK 0", "OK 0"]
  })
}

test "a missed call is saved even if the shutdown has to cut its caller off" {
  with_server(() => {
    sign_in(["ann/phone", "bob/phone"])
    expect send("ann/phone", "CALL bob") == "OK 1"

    // A line that's never finished holds a connection open for as long as the shutdown allows.
    for device in ["ann/phone", "bob/phone"] { _ = write_bytes(device, "HANG", 100ms) }

    set_disk_fault(:slow(100ms))
    since = checkpoint()
    send_sigterm()
    expect since.exit_codes() == [0] and checkpoint().at - since.at > 3000
    for device in ["ann/phone", "bob/phone"] { expect heard(device).ends_with("BYE shutdown") }

    set_disk_fault(:ok)
    start([])
    sign_in(["bob/laptop"])
    expect missed("bob/laptop") == "OK 1 | MISSED 1 ann bob"
  })
}

// ## Connected calls

test "a ringing call has no grace, and a shutdown doesn't wait for an end that's away" {
  with_grace(() => {
    sign_in(["cat/phone", "dan/phone"])
    expect send("cat/phone", "CALL dan\nTAKE 2\nCURRENT") == "OK 2 | ERR gone | ERR gone"
    expect send("dan/phone", "TAKE 2\nCURRENT") == "RING 2 cat dan | ERR gone | ERR gone"
    close("cat/phone")
    expect heard("dan/phone") == "STOP 2 canceled"

    close("bob/phone")
    expect heard("ann/phone") == "AWAY 1"
    since = checkpoint()
    send_sigterm()
    expect since.exit_codes() == [0] and checkpoint().at - since.at < 1000
    expect heard("ann/phone") == "BYE shutdown"
    expect missed_after_restart(["ann", "bob"]) == ["OK 0", "OK 0"]
    for device in ["ann/laptop", "bob/laptop"] { expect send(device, "CURRENT") == "ERR gone" }
  })
}

test "a device that a shutdown closes ends its call, and doesn't go away" {
  with_grace(() => {
    // Each is closed as soon as it has finished its line.
    told = stop_during([("bob", "PING"), ("ann", "CURRENT")])
    expect told["ann"] == "ENDED 1 disconnected\nERR gone\nBYE shutdown\n"
  })
}

test "a shutdown brings no call back, whichever device is closed first" {
  // The first is closed at once, and the others as they finish their lines.
  first = each("ann", "bob", "cat", "dan")
  bobs = each("PING", "HANGUP 1")
  with_desk(() => {
    _ = call_desk()
    _ = write_bytes("bob/laptop", "PI", 10ms)
    lines = [("bob", bobs), ("dan", "PING"), ("cat", "PING"), ("ann", "PING")]
    told =
      stop_during(lines.map(((person, line)) => (person, if person == first { "" } else { line })))
    expect not told["bob"].contains("RING") and heard("bob/laptop") == "BYE shutdown"
    expect missed_after_restart(["bob", "cat"])
      == ["OK 1 | MISSED 1 ann ann/desk", "OK 1 | MISSED 2 ann ann/desk"]
  })
}

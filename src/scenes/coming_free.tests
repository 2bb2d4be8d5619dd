// Ringing someone who was busy, once their connected call has ended.
import sim
import tasks
import server/scenarios { close, wait }
import ../main { call_desk, with_desk }
import ../scene { all_hear, heard, missed, send, sign_in, token_of, wait_until }

with scenarios

const bobs_devices: List<Text> = ["bob/phone", "bob/laptop"]

test "someone who hangs up is rung by a call that found them busy, and can answer it" {
  with_desk(() => {
    _ = call_desk()
    all_hear(bobs_devices, "")
    expect send("bob/phone", "HANGUP 1") == "OK | RING 2 ann ann/desk"
    expect heard("dan/phone") == "ENDED 1 hung_up"
    expect send("bob/laptop", "ANSWER 2") == "RING 2 ann ann/desk | OK | CONNECTED 2 ann phone"
    expect heard("ann/phone") == "CONNECTED 2 bob laptop"
    all_hear(["bob/phone", "cat/phone"], "STOP 2 answered_elsewhere")
    for person in ["ann", "bob", "cat", "dan", "eve"] { expect missed("{person}/phone") == "OK 0" }
  })
}

test "someone who comes free rings for a whole ring time, and no longer counts as busy" {
  with_desk(() => {
    start = call_desk()
    wait_until(start, 6_000)
    expect send("dan/phone", "HANGUP 1") == "OK"
    expect heard("bob/phone") == "ENDED 1 hung_up | RING 2 ann ann/desk"
    expect heard("bob/laptop") == "RING 2 ann ann/desk"
    wait_until(start, 9_700)
    expect heard("cat/phone") == ""
    wait_until(start, 10_000)
    expect heard("cat/phone") == "STOP 2 no_answer"
    wait_until(start, 15_300)
    all_hear(bobs_devices + ["ann/phone"], "")
    wait_until(start, 16_000)
    expect heard("ann/phone") == "FAILED 2 no_answer"
    all_hear(bobs_devices, "STOP 2 no_answer")
    expect missed("bob/phone") == "OK 1 | MISSED 1 ann ann/desk"
    expect missed("cat/phone") == "OK 1 | MISSED 2 ann ann/desk"
  })
}

test "a stand-in goes on ringing for someone who comes free, whose next rule is followed too" {
  with_desk(() => {
    expect send("bob/phone", "FORWARD busy eve\nFORWARD declined dan") == "OK | OK"
    _ = call_desk()
    expect heard("eve/phone") == "RING 2 ann ann/desk"
    expect send("bob/phone", "HANGUP 1") == "OK | RING 2 ann ann/desk"
    expect heard("bob/laptop") == "RING 2 ann ann/desk" and heard("eve/phone") == ""
    expect send("bob/phone", "DECLINE 2") == "OK | STOP 2 declined"
    expect heard("bob/laptop") == "STOP 2 declined"
    expect heard("dan/phone") == "ENDED 1 hung_up | RING 2 ann ann/desk"
    expect send("ann/phone", "HANGUP 2") == "OK"
    all_hear(["cat/phone", "dan/phone", "eve/phone"], "STOP 2 canceled")
    for (person, number) in [("cat", 1), ("eve", 2), ("dan", 3)] {
      expect missed("{person}/phone") == "OK 1 | MISSED {number} ann ann/desk"
    }

    expect missed("bob/phone") == "OK 0"
  })
}

test "a call that comes back to someone doesn't read an always rule that they set while busy" {
  with_desk(() => {
    _ = call_desk()
    expect send("bob/phone", "FORWARD always eve\nHANGUP 1") == "OK | OK | RING 2 ann ann/desk"
    expect heard("eve/phone") == ""
  })
}

test "both ends come free, and the oldest call rings first" {
  with_desk(() => {
    _ = call_desk()
    expect send("eve/phone", "GROUP all dan bob cat\nCALL eve/all") == "OK | OK 3"
    expect heard("cat/phone") == "RING 3 eve eve/all"
    expect send("bob/phone", "HANGUP 1") == "OK | RING 2 ann ann/desk | RING 3 eve eve/all"
    expect heard("bob/laptop") == "RING 2 ann ann/desk | RING 3 eve eve/all"
    expect heard("dan/phone") == "ENDED 1 hung_up | RING 3 eve eve/all"
    expect send("dan/phone", "ANSWER 3") == "OK | CONNECTED 3 eve phone"
    all_hear(bobs_devices + ["cat/phone"], "STOP 3 answered_elsewhere")
    expect send("bob/phone", "ANSWER 2") == "OK | CONNECTED 2 ann phone"
  })
}

test "someone whose call drops is rung on their other devices" {
  with_desk(() => {
    _ = call_desk()
    close("bob/phone")
    expect heard("dan/phone") == "ENDED 1 disconnected"
    expect heard("bob/laptop") == "RING 2 ann ann/desk"
  })
}

test "someone who comes free with no device isn't rung, and still counts as busy" {
  with_desk(() => {
    close("bob/laptop")
    start = call_desk()
    close("bob/phone")
    expect heard("dan/phone") == "ENDED 1 disconnected"
    wait_until(start, 2_000)
    sign_in(["bob/laptop"])
    wait_until(start, 9_700)
    expect heard("ann/phone") == ""
    wait_until(start, 10_000)
    expect heard("ann/phone") == "FAILED 2 busy" and heard("bob/laptop") == ""
  })
}

test "moving and being away aren't coming free, but the grace time running out is" {
  with_desk(flags: ["--grace-seconds", "3"], scenario: () => {
    start = call_desk()
    expect send("bob/laptop", "TAKE 1") == "OK 0 | RESUMED 1 dan phone"
    expect heard("bob/phone") == "ENDED 1 moved"
    wait_until(start, 1_000)
    close("bob/laptop")
    expect heard("dan/phone") == "RESUMED 1 bob laptop | AWAY 1"
    wait_until(start, 3_700)
    expect heard("bob/phone") == ""
    wait_until(start, 4_000)
    expect heard("bob/phone") == "RING 2 ann ann/desk"
    expect heard("dan/phone") == "ENDED 1 disconnected"
  })
}

test "a call doesn't wait for anyone to come free" {
  with_desk(() => {
    _ = call_desk()
    expect send("eve/phone", "CALL bob") == "OK 3 | FAILED 3 busy"
    expect send("cat/phone", "DECLINE 2") == "OK | STOP 2 declined"
    expect heard("ann/phone") == "FAILED 2 declined"
    expect send("bob/phone", "HANGUP 1") == "OK" and heard("bob/laptop") == ""
    expect missed("bob/phone") == "OK 2 | MISSED 2 ann ann/desk | MISSED 1 eve bob"
  })
}

test "a device that replaces the one in a call is rung, and the old one isn't" {
  with_desk(() => {
    _ = call_desk()
    expect send("again", "HELLO {token_of("bob")} phone") == "OK bob | RING 2 ann ann/desk"
    expect heard("bob/phone") == "BYE replaced" and heard("bob/laptop") == "RING 2 ann ann/desk"
  })
}

test "the end of a call that was never answered brings no call back" {
  with_desk(() => {
    expect send("bob/phone", "HANGUP 1\nCALL eve") == "OK | OK 2"
    expect send("ann/phone", "CALL ann/desk") == "OK 3"
    expect send("bob/phone", "HANGUP 2") == "OK" and heard("bob/laptop") == ""
    wait(10s)
    expect heard("ann/phone") == "FAILED 3 busy"
  })
}

// Call 2 rings both of Bob's devices, and stops as his phone answers Eve in call 3.
fn ring_bob_until_busy() {
  _ = call_desk()
  expect send("bob/phone", "HANGUP 1") == "OK | RING 2 ann ann/desk"
  expect send("eve/phone", "CALL bob") == "OK 3"
  expect send("bob/phone", "ANSWER 3")
    == "RING 3 eve bob | OK | CONNECTED 3 eve phone | STOP 2 busy"
  expect heard("bob/laptop").ends_with("STOP 2 busy")
}

test "a call doesn't ring a device a second time when its person comes free" {
  with_desk(() => {
    ring_bob_until_busy()
    expect send("bob/phone", "HANGUP 3\nANSWER 2") == "OK | ERR gone" and heard("bob/laptop") == ""
    wait(10s)
    expect heard("ann/phone") == "FAILED 2 busy"
    expect missed("bob/phone") == "OK 1 | MISSED 1 ann ann/desk"
  })
}

test "a call that has rung someone comes back on just the devices that they've signed in since" {
  (device, request, reply, outcome) = each(
    ("bob/tablet", "ANSWER 2", "OK | CONNECTED 2 ann phone", "CONNECTED 2 bob tablet"),
    ("bob/tablet", "DECLINE 2", "OK | STOP 2 declined", "FAILED 2 declined"),
    ("bob/tablet", "DANCE", "ERR unknown_command", "FAILED 2 declined"),
    ("bob/phone", "ANSWER 2\nDECLINE 2", "ERR gone | ERR gone", ""),
    ("bob/phone", "CALL ann", "OK 2 | CONNECTED 2 ann phone", "CONNECTED 2 bob phone"),
  )
  with_desk(() => {
    ring_bob_until_busy()
    sign_in(["bob/tablet"])
    expect send("bob/phone", "HANGUP 3") == "OK" and heard("bob/tablet") == "RING 2 ann ann/desk"
    expect send("cat/phone", "DECLINE 2") == "OK | STOP 2 declined" and heard("ann/phone") == ""
    expect send(device, request) == reply and heard("ann/phone") == outcome
    expect heard("bob/laptop") == ""
  })
}

test "when both ends hang up as a call is answered, whoever came free rings once at most" {
  with_desk(() => {
    _ = call_desk()
    moves = [("bob/phone", "HANGUP 1"), ("dan/phone", "HANGUP 1"), ("cat/phone", "ANSWER 2")]
    simulate(only: [], () => {
      first = Sim.below(3)
      _ = tasks.map(moves[first..] + moves[..first], ((device, request)) => send(device, request))
    })

    expect heard("bob/laptop") is "" | "RING 2 ann ann/desk | STOP 2 answered_elsewhere"
    expect heard("ann/phone") == "CONNECTED 2 cat phone"
    expect missed("bob/laptop") == "OK 0"
  })
}

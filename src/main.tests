// These tests run the real main on a simulated network and clock, so a wait takes no time and a
// race can be repeated.
import runtime
import sim
import tasks
import server/scenarios { checkpoint, close, send_sigterm, start, wait, write_file }
import ./scene {
  all_hear, connect_ann_and_bob, heard, missed, restart_with_people, send, sign_in, sign_in_phones,
  token_of, usual_people, wait_until,
}

with scenarios

pub fn with_server(scenario: fn()) { with_flags([], scenario) }

pub fn with_flags(flags: [Str], scenario: fn()) {
  scenarios.run(
    main,
    settings: scene.settings.map(setting => setting[..]) + flags,
    files: [("tokens", scene.tokens_file(usual_people))],
    scenario,
  )
}

// Ann and Bob are connected in call 1, and an end may be away for 10 seconds.
pub fn with_grace(scenario: fn()) {
  with_flags(["--grace-seconds", "10"], () => {
    connect_ann_and_bob()
    scenario()
  })
}

// Dan and Bob's phone are connected in call 1, `ann/desk` is Bob and Cat, and a ring is 10 seconds.
pub fn with_desk(scenario: fn(), flags: [Str] = []) {
  with_flags(["--ring-seconds", "10"] + flags, () => {
    sign_in_phones("ann bob cat dan eve")
    expect send("ann/phone", "GROUP desk bob cat") == "OK"
      and send("dan/phone", "CALL bob") == "OK 1"
    expect send("bob/phone", "ANSWER 1") == "RING 1 dan bob | OK | CONNECTED 1 dan phone"
    expect heard("dan/phone") == "CONNECTED 1 bob phone"
    sign_in(["bob/laptop"])
    scenario()
  })
}

// Ann places call 2, which finds Bob busy. Returns when that was.
pub fn call_desk() -> Int {
  start = checkpoint().at
  expect send("ann/phone", "CALL ann/desk") == "OK 2"
    and heard("cat/phone") == "RING 2 ann ann/desk"
  start
}

test "the server won't start with a name that the protocol can't carry" {
  with_server(() => {
    send_sigterm()
    write_file("tokens", scene.tokens_file(["ann", "Bob"]))
    since = checkpoint()
    start([])
    expect since.exit_codes() == [2]
  })
}

pub const crowd = List.filled_by(300, i => "m{i}")

// Cat is offline, and forwards to `cat/all`, which leads to the crowd through three groups of 100.
pub fn with_crowd(scenario: fn()) {
  with_server(() => {
    restart_with_people(usual_people + crowd)
    sign_in(["cat/phone"])
    for i, group in ["a", "b", "c"] {
      expect send("cat/phone", "GROUP {group} {crowd[i * 100..][..100].join(" ")}") == "OK"
    }

    expect send("cat/phone", "GROUP all cat/a cat/b cat/c\nFORWARD offline cat/all") == "OK | OK"
    close("cat/phone")
    scenario()
  })
}

// ## Coming free

const bobs_devices: List<Text> = ["bob/phone", "bob/laptop"]

test "someone who hangs up is rung by a call that found them busy, and can answer it" {
  with_desk(() => {
    _ = call_desk()
    all_hear(bobs_devices, "")
    expect send("bob/phone", "HANGUP 1") == "OK | RING 2 ann ann/desk"
    expect heard("dan/phone") == "ENDED 1 hung_up"
    expect send("bob/laptop", "ANSWER 2") == "RING 2 ann ann/desk | OK | CONNECTED 2 ann phone"
    expect heard("ann/phone") == "CONNECTED 2 bob laptop"
    all_hear(["bob/phone", "cat/phone"], "STOP 2 answered_elsewhere")
    for person in ["ann", "bob", "cat", "dan", "eve"] { expect missed("{person}/phone") == "OK 0" }
  })
}

test "someone who comes free rings for a whole ring time, and no longer counts as busy" {
  with_desk(() => {
    start = call_desk()
    wait_until(start, 6_000)
    expect send("dan/phone", "HANGUP 1") == "OK"
    expect heard("bob/phone") == "ENDED 1 hung_up | RING 2 ann ann/desk"
    expect heard("bob/laptop") == "RING 2 ann ann/desk"
    wait_until(start, 9_700)
    expect heard("cat/phone") == ""
    wait_until(start, 10_000)
    expect heard("cat/phone") == "STOP 2 no_answer"
    wait_until(start, 15_300)
    all_hear(bobs_devices + ["ann/phone"], "")
    wait_until(start, 16_000)
    expect heard("ann/phone") == "FAILED 2 no_answer"
    all_hear(bobs_devices, "STOP 2 no_answer")
    expect missed("bob/phone") == "OK 1 | MISSED 1 ann ann/desk"
    expect missed("cat/phone") == "OK 1 | MISSED 2 ann ann/desk"
  })
}

test "a stand-in goes on ringing for someone who comes free, whose next rule is followed too" {
  with_desk(() => {
    expect send("bob/phone", "FORWARD busy eve\nFORWARD declined dan") == "OK | OK"
    _ = call_desk()
    expect heard("eve/phone") == "RING 2 ann ann/desk"
    expect send("bob/phone", "HANGUP 1") == "OK | RING 2 ann ann/desk"
    expect heard("bob/laptop") == "RING 2 ann ann/desk" and heard("eve/phone") == ""
    expect send("bob/phone", "DECLINE 2") == "OK | STOP 2 declined"
    expect heard("bob/laptop") == "STOP 2 declined"
    expect heard("dan/phone") == "ENDED 1 hung_up | RING 2 ann ann/desk"
    expect send("ann/phone", "HANGUP 2") == "OK"
    all_hear(["cat/phone", "dan/phone", "eve/phone"], "STOP 2 canceled")
    for (person, number) in [("cat", 1), ("eve", 2), ("dan", 3)] {
      expect missed("{person}/phone") == "OK 1 | MISSED {number} ann ann/desk"
    }

    expect missed("bob/phone") == "OK 0"
  })
}

test "a call that comes back to someone doesn't read an always rule that they set while busy" {
  with_desk(() => {
    _ = call_desk()
    expect send("bob/phone", "FORWARD always eve\nHANGUP 1") == "OK | OK | RING 2 ann ann/desk"
    expect heard("eve/phone") == ""
  })
}

test "both ends come free, and the oldest call rings first" {
  with_desk(() => {
    _ = call_desk()
    expect send("eve/phone", "GROUP all dan bob cat\nCALL eve/all") == "OK | OK 3"
    expect heard("cat/phone") == "RING 3 eve eve/all"
    expect send("bob/phone", "HANGUP 1") == "OK | RING 2 ann ann/desk | RING 3 eve eve/all"
    expect heard("bob/laptop") == "RING 2 ann ann/desk | RING 3 eve eve/all"
    expect heard("dan/phone") == "ENDED 1 hung_up | RING 3 eve eve/all"
    expect send("dan/phone", "ANSWER 3") == "OK | CONNECTED 3 eve phone"
    all_hear(bobs_devices + ["cat/phone"], "STOP 3 answered_elsewhere")
    expect send("bob/phone", "ANSWER 2") == "OK | CONNECTED 2 ann phone"
  })
}

test "someone whose call drops is rung on their other devices" {
  with_desk(() => {
    _ = call_desk()
    close("bob/phone")
    expect heard("dan/phone") == "ENDED 1 disconnected"
    expect heard("bob/laptop") == "RING 2 ann ann/desk"
  })
}

test "someone who comes free with no device isn't rung, and still counts as busy" {
  with_desk(() => {
    close("bob/laptop")
    start = call_desk()
    close("bob/phone")
    expect heard("dan/phone") == "ENDED 1 disconnected"
    wait_until(start, 2_000)
    sign_in(["bob/laptop"])
    wait_until(start, 9_700)
    expect heard("ann/phone") == ""
    wait_until(start, 10_000)
    expect heard("ann/phone") == "FAILED 2 busy" and heard("bob/laptop") == ""
  })
}

test "moving and being away aren't coming free, but the grace time running out is" {
  with_desk(flags: ["--grace-seconds", "3"], scenario: () => {
    start = call_desk()
    expect send("bob/laptop", "TAKE 1") == "OK 0 | RESUMED 1 dan phone"
    expect heard("bob/phone") == "ENDED 1 moved"
    wait_until(start, 1_000)
    close("bob/laptop")
    expect heard("dan/phone") == "RESUMED 1 bob laptop | AWAY 1"
    wait_until(start, 3_700)
    expect heard("bob/phone") == ""
    wait_until(start, 4_000)
    expect heard("bob/phone") == "RING 2 ann ann/desk"
    expect heard("dan/phone") == "ENDED 1 disconnected"
  })
}

test "a call doesn't wait for anyone to come free" {
  with_desk(() => {
    _ = call_desk()
    expect send("eve/phone", "CALL bob") == "OK 3 | FAILED 3 busy"
    expect send("cat/phone", "DECLINE 2") == "OK | STOP 2 declined"
    expect heard("ann/phone") == "FAILED 2 declined"
    expect send("bob/phone", "HANGUP 1") == "OK" and heard("bob/laptop") == ""
    expect missed("bob/phone") == "OK 2 | MISSED 2 ann ann/desk | MISSED 1 eve bob"
  })
}

test "a device that replaces the one in a call is rung, and the old one isn't" {
  with_desk(() => {
    _ = call_desk()
    expect send("again", "HELLO {token_of("bob")} phone") == "OK bob | RING 2 ann ann/desk"
    expect heard("bob/phone") == "BYE replaced" and heard("bob/laptop") == "RING 2 ann ann/desk"
  })
}

test "the end of a call that was never answered brings no call back" {
  with_desk(() => {
    expect send("bob/phone", "HANGUP 1\nCALL eve") == "OK | OK 2"
    expect send("ann/phone", "CALL ann/desk") == "OK 3"
    expect send("bob/phone", "HANGUP 2") == "OK" and heard("bob/laptop") == ""
    wait(10s)
    expect heard("ann/phone") == "FAILED 3 busy"
  })
}

// Call 2 rings both of Bob's devices, and stops as his phone answers Eve in call 3.
fn ring_bob_until_busy() {
  _ = call_desk()
  expect send("bob/phone", "HANGUP 1") == "OK | RING 2 ann ann/desk"
  expect send("eve/phone", "CALL bob") == "OK 3"
  expect send("bob/phone", "ANSWER 3")
    == "RING 3 eve bob | OK | CONNECTED 3 eve phone | STOP 2 busy"
  expect heard("bob/laptop").ends_with("STOP 2 busy")
}

test "a call doesn't ring a device a second time when its person comes free" {
  with_desk(() => {
    ring_bob_until_busy()
    expect send("bob/phone", "HANGUP 3\nANSWER 2") == "OK | ERR gone" and heard("bob/laptop") == ""
    wait(10s)
    expect heard("ann/phone") == "FAILED 2 busy"
    expect missed("bob/phone") == "OK 1 | MISSED 1 ann ann/desk"
  })
}

test "a call that has rung someone comes back on just the devices that they've signed in since" {
  (device, request, reply, outcome) = each(
    ("bob/tablet", "ANSWER 2", "OK | CONNECTED 2 ann phone", "CONNECTED 2 bob tablet"),
    ("bob/tablet", "DECLINE 2", "OK | STOP 2 declined", "FAILED 2 declined"),
    ("bob/tablet", "DANCE", "ERR unknown_command", "FAILED 2 declined"),
    ("bob/phone", "ANSWER 2\nDECLINE 2", "ERR gone | ERR gone", ""),
    ("bob/phone", "CALL ann", "OK 2 | CONNECTED 2 ann phone", "CONNECTED 2 bob phone"),
  )
  with_desk(() => {
    ring_bob_until_busy()
    sign_in(["bob/tablet"])
    expect send("bob/phone", "HANGUP 3") == "OK" and heard("bob/tablet") == "RING 2 ann ann/desk"
    expect send("cat/phone", "DECLINE 2") == "OK | STOP 2 declined" and heard("ann/phone") == ""
    expect send(device, request) == reply and heard("ann/phone") == outcome
    expect heard("bob/laptop") == ""
  })
}

test "when both ends hang up as a call is answered, whoever came free rings once at most" {
  with_desk(() => {
    _ = call_desk()
    moves = [("bob/phone", "HANGUP 1"), ("dan/phone", "HANGUP 1"), ("cat/phone", "ANSWER 2")]
    simulate(only: [], () => {
      first = Sim.below(3)
      _ = tasks.map(moves[first..] + moves[..first], ((device, request)) => send(device, request))
    })

    expect heard("bob/laptop") is "" | "RING 2 ann ann/desk | STOP 2 answered_elsewhere"
    expect heard("ann/phone") == "CONNECTED 2 cat phone"
    expect missed("bob/laptop") == "OK 0"
  })
}

// ## Memory

test "with memory short, just the requests that bring new work are refused" {
  (device, request, reply) = each(
    ("eve/phone", "CALL cat", "ERR down"),
    ("ann/phone", "SAY 1 hi", "ERR down"),
    ("eve/phone", "GROUP more ann", "ERR down"),
    ("eve/phone", "FORWARD always ann", "ERR down"),
    ("eve/phone", "GROUPS", "ERR down"),
    ("newcomer", "HELLO {token_of("eve")} laptop", "BYE full"),
    ("eve/phone", "CALL nobody\nSAY 1 hi", "ERR unknown_name | ERR gone"),
    ("eve/phone", "UNGROUP team\nUNFORWARD busy\nRULES", "OK | OK | OK 0"),
    ("eve/phone", "CLEAR 9\nMISSED\nPING", "OK | OK 0 | OK"),
    ("ann/phone", "CURRENT\nHANGUP 1", "OK 1 bob here | OK"),
    ("bob/laptop", "TAKE 1", "OK 0 | RESUMED 1 ann phone"),
    ("dan/phone", "DECLINE 2", "OK | STOP 2 declined"),
  )
  with_server(() => {
    connect_ann_and_bob()
    sign_in(["bob/laptop", "cat/phone", "dan/phone", "eve/phone"])
    expect send("eve/phone", "GROUP team ann\nFORWARD busy ann") == "OK | OK"
    expect send("cat/phone", "CALL dan") == "OK 2" and heard("dan/phone") == "RING 2 cat dan"
    runtime.simulate_memory_shortage(true)
    expect send(device, request) == reply

    runtime.simulate_memory_shortage(false)
    sign_in(["eve/tablet"])
    expect send("eve/tablet", "GROUP more ann\nCALL bob").starts_with("OK | OK 3")
  })
}

// Room is kept for calls to end, so only a simulation takes it away.
test "calls that can't end for want of memory end once there's room" {
  with_grace(() => {
    sim.allow_panics(1_000)
    sign_in(["cat/phone", "dan/phone", "eve/phone"])
    expect send("cat/phone", "GROUP all dan eve ann bob\nCALL cat/all") == "OK | OK 2"
    runtime.simulate_memory_shortage(true)
    close("bob/phone")
    wait(40s)
    runtime.simulate_memory_shortage(false)
    wait(12s)
    expect heard("ann/phone") == "AWAY 1 | ENDED 1 disconnected"
    expect heard("cat/phone") == "FAILED 2 busy"
    expect heard("dan/phone") == "RING 2 cat cat/all | STOP 2 no_answer"
    expect missed("dan/phone") == "OK 1 | MISSED 1 cat cat/all"
  })
}

// ## Privacy

test "an outsider gets the same replies whether or not others have calls, rules or missed calls" {
  has_secrets = each(false, true)
  with_server(() => {
    sign_in(["cat/phone"])
    if has_secrets {
      connect_ann_and_bob()
      expect send("ann/phone", "SAY 1 the secret") == "OK"
      expect send("ann/phone", "FORWARD busy dan") == "OK"
      expect send("ann/phone", "GROUP team bob dan") == "OK"
      sign_in(["dan/phone"])
      expect send("dan/phone", "CALL ann") == "OK 2 | FAILED 2 busy"
    }

    for call in 1..=2 {
      for request in [
        "ANSWER {call}",
        "DECLINE {call}",
        "HANGUP {call}",
        "SAY {call} hi",
        "TAKE {call}",
        "TAKE {call} 9",
        "CURRENT",
      ] {
        expect send("cat/phone", request) == "ERR gone"
      }
    }

    for request in ["CLEAR 9", "UNFORWARD busy", "UNGROUP team"] {
      expect send("cat/phone", request) == "OK"
    }

    for request in ["GROUPS", "RULES", "MISSED"] { expect send("cat/phone", request) == "OK 0" }
    if has_secrets { expect missed("ann/phone") == "OK 1 | MISSED 1 dan ann" }
  })
}

// ## Allowances

test "a person may place 120 calls a minute, from all of their devices together" {
  with_server(() => {
    sign_in(["ann/phone", "ann/laptop", "cat/phone"])
    replies = send("ann/phone", "CALL bob\n".repeat(120) + "CALL bob")
    expect replies.ends_with("OK 120 | FAILED 120 offline | ERR try_later")
    expect send("ann/laptop", "CALL bob") == "ERR try_later"
    expect send("cat/phone", "CALL bob") == "OK 121 | FAILED 121 offline"
    wait(2m)
    expect send("ann/laptop", "CALL bob") == "OK 122 | FAILED 122 offline"
  })
}

test "two people who call each other end up in one call, even if one has no calls left" {
  with_server(() => {
    sign_in(["ann/phone", "bob/phone"])
    expect send("bob/phone", "CALL cat\n".repeat(120) + "CALL ann").ends_with("ERR try_later")
    expect send("ann/phone", "CALL bob") == "OK 121"
    expect send("bob/phone", "CALL ann") == "RING 121 ann bob | OK 121 | CONNECTED 121 ann phone"
    expect send("bob/phone", "HANGUP 121\nCALL ann") == "OK | ERR try_later"
  })
}

test "a person may send 120 TAKEs a minute, counting those that are refused" {
  with_server(() => {
    connect_ann_and_bob()
    sign_in(["ann/laptop", "bob/laptop", "bob/tablet"])
    for request in ["TAKE", "TAKE x", "TAKE 1 -1", "TAKE 1 0 0"] {
      expect send("bob/phone", request) == "ERR bad_arguments"
    }

    expect send("bob/phone", "TAKE 7\n".repeat(118) + "TAKE 1").ends_with("gone | ERR in_call")
    expect send("bob/laptop", "TAKE 1") == "OK 0 | RESUMED 1 ann phone"
    expect send("bob/laptop", "TAKE 7\nTAKE 1") == "ERR gone | ERR in_call"
    expect send("bob/tablet", "TAKE 1\nTAKE 1 99") == "ERR try_later | ERR try_later"

    // That leaves Ann's TAKEs and Bob's CALLs alone.
    expect send("ann/laptop", "TAKE 1\nHANGUP 1") == "OK 0 | RESUMED 1 bob laptop | OK"
    expect send("bob/tablet", "CALL ann") == "OK 2"
    expect send("ann/laptop", "ANSWER 2") == "RING 2 bob ann | OK | CONNECTED 2 bob tablet"
    wait(61s)
    expect send("bob/phone", "TAKE 2") == "ENDED 1 moved | OK 0 | RESUMED 2 ann laptop"
  })
}

test "a person may sign in 120 times a minute" {
  with_server(() => {
    replies = List.filled_by(121, i => send("try-{i}", "HELLO {token_of("ann")} phone"))
    expect replies.count(reply => reply == "OK ann") == 120 and replies[120] == "ERR try_later"
  })
}

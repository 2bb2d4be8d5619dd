// An end whose device is signed out, and is away for the grace time.
import sim
import tasks
import server/scenarios { checkpoint, close, wait }
import ../main { with_grace }
import ../scene { heard, send, sign_in, token_of, wait_until }

with scenarios

test "a phone that changes networks takes its call back, with the messages that it lacks" {
  with_grace(() => {
    expect send("ann/phone", "SAY 1 one\nSAY 1 two\nSAY 1 three") == "OK | OK | OK"
    expect send("bob/phone", "SAY 1 hi") == "MESSAGE 1 one | MESSAGE 1 two | MESSAGE 1 three | OK"
    expect send("again", "HELLO {token_of("bob")} phone") == "OK bob"
    expect heard("bob/phone") == "BYE replaced"
    expect send("ann/phone", "SAY 1 four") == "MESSAGE 1 hi | AWAY 1 | OK"
    expect send("again", "SAY 1 x\nCURRENT") == "ERR gone | OK 1 ann away"
    expect send("again", "TAKE 1 1")
      == "OK 1 | RESUMED 1 ann phone | MESSAGE 1 two | MESSAGE 1 three | MESSAGE 1 four"
    expect heard("ann/phone") == "RESUMED 1 bob phone"

    wait(1m)
    expect send("ann/phone", "SAY 1 still") == "OK"
    expect send("again", "SAY 1 yes") == "MESSAGE 1 still | OK"
    expect heard("ann/phone") == "MESSAGE 1 yes"
  })
}

test "each drop has its own time" {
  with_grace(() => {
    start = checkpoint().at
    close("bob/phone")
    wait_until(start, 6_000)
    sign_in(["bob/phone"])
    expect send("bob/phone", "TAKE 1") == "OK 0 | RESUMED 1 ann phone"
    wait_until(start, 8_000)
    close("bob/phone")
    wait_until(start, 17_700)
    expect heard("ann/phone") == "AWAY 1 | RESUMED 1 bob phone | AWAY 1"
    wait_until(start, 18_000)
    expect heard("ann/phone") == "ENDED 1 disconnected"

    sign_in(["bob/phone"])
    expect send("bob/phone", "TAKE 1\nCURRENT\nMISSED") == "ERR gone | ERR gone | OK 0"
    expect send("bob/phone", "CALL ann") == "OK 2" and heard("ann/phone") == "RING 2 bob ann"
  })
}

test "a drop's time and a ring's each run out when they should, whichever is sooner" {
  drop_at = each(1_000, 25_000)
  with_grace(() => {
    sign_in(["cat/phone", "dan/phone"])
    start = checkpoint().at
    expect send("cat/phone", "CALL dan") == "OK 2"
    wait_until(start, drop_at)
    close("bob/phone")
    expect heard("ann/phone") == "AWAY 1"

    due = [
      (30_000, "cat/phone", "FAILED 2 no_answer"),
      (drop_at + 10_000, "ann/phone", "ENDED 1 disconnected"),
    ]
    for (ms, device, line) in due.sorted_by(event => event.0) {
      wait_until(start, ms - 300)
      expect heard(device) == ""
      wait_until(start, ms)
      expect heard(device) == line
    }
  })
}

test "someone whose end is away is busy, and the other end may hang up" {
  with_grace(() => {
    sign_in(["cat/phone", "dan/phone"])
    expect send("bob/phone", "FORWARD offline dan") == "OK"
    close("bob/phone")
    expect send("cat/phone", "CALL bob") == "OK 2 | FAILED 2 busy" and heard("dan/phone") == ""
    expect send("cat/phone", "TAKE 1\nTAKE 1 99\nTAKE 7") == "ERR gone | ERR gone | ERR gone"
    sign_in(["bob/laptop"])
    expect send("bob/laptop", "CALL cat\nHANGUP 1") == "ERR in_call | ERR gone"
    expect send("ann/phone", "SAY 1 bye\nHANGUP 1") == "AWAY 1 | OK | OK"
    expect send("bob/laptop", "TAKE 1\nCALL cat") == "ERR gone | OK 3"
  })
}

test "both ends may be away, and the call ends when either's time runs out" {
  ann_returns = each(true, false)
  with_grace(() => {
    start = checkpoint().at
    close("bob/phone")
    expect send("ann/phone", "SAY 1 wait") == "AWAY 1 | OK"
    wait_until(start, 4_000)
    close("ann/phone")
    wait_until(start, 6_000)
    sign_in(["bob/laptop"])
    expect send("bob/laptop", "TAKE 1") == "OK 0 | RESUMED 1 ann phone | AWAY 1 | MESSAGE 1 wait"
    expect send("bob/laptop", "SAY 1 back") == "OK"
    if ann_returns {
      wait_until(start, 12_000)
      sign_in(["ann/tablet"])
      expect send("ann/tablet", "TAKE 1 0") == "OK 1 | RESUMED 1 bob laptop | MESSAGE 1 back"
    }

    wait_until(start, 13_700)
    expect heard("bob/laptop") == if ann_returns { "RESUMED 1 ann tablet" } else { "" }
    wait_until(start, 14_000)
    expect heard("bob/laptop") == if ann_returns { "" } else { "ENDED 1 disconnected" }
  })
}

test "a call that neither end takes back leaves nobody busy, and can't end their next one" {
  with_grace(() => {
    start = checkpoint().at
    close("bob/phone")
    wait_until(start, 4_000)
    close("ann/phone")
    wait_until(start, 10_100)
    sign_in(["ann/phone", "bob/phone"])
    expect send("ann/phone", "CURRENT\nCALL bob") == "ERR gone | OK 2"
    expect send("bob/phone", "ANSWER 2") == "RING 2 ann bob | OK | CONNECTED 2 ann phone"
    close("ann/phone")
    wait_until(start, 20_000)
    expect send("bob/phone", "CURRENT") == "AWAY 2 | OK 2 ann here"
  })
}

test "an end that's away is kept 64 KiB of messages" {
  with_grace(() => {
    expect send("ann/phone", "SAY 1 one") == "OK"
    close("bob/phone")
    expect heard("ann/phone") == "AWAY 1"
    texts = ["a", "b", "c", "d"].map(letter => letter.repeat(16_373))
    for text in texts { expect send("ann/phone", "SAY 1 {text}") == "OK" }

    expect send("ann/phone", "SAY 1 x") == "ERR peer_behind"
    sign_in(["bob/phone"])
    expect send("bob/phone", "TAKE 1 0") == "ERR too_old"
    for request in ["TAKE 1 6", "TAKE 1 -1", "TAKE"] {
      expect send("bob/phone", request) == "ERR bad_arguments"
    }

    expect heard("ann/phone") == ""
    expect send("bob/phone", "TAKE 1 1")
      == "OK 0 | RESUMED 1 ann phone" + texts.map(text => " | MESSAGE 1 {text}").join("")
    expect send("ann/phone", "SAY 1 x") == "RESUMED 1 bob phone | OK"
  })
}

test "a phone that had stopped reading doesn't hold up messages once it has been replaced" {
  with_grace(() => {
    text = "x".repeat(16_000)
    replies = List.filled_by(12, _ => send("ann/phone", "SAY 1 {text}"))
    expect replies.last() == "ERR peer_behind"
    expect send("again", "HELLO {token_of("bob")} phone") == "OK bob"
    expect send("ann/phone", "SAY 1 new") == "AWAY 1 | OK"
    expect send("again", "TAKE 1 0") == "ERR too_old"
    expect send("again", "TAKE 1") == "OK 0 | RESUMED 1 ann phone | MESSAGE 1 new"
  })
}

test "an end goes away however its connection is closed" {
  (line, reply) = each(("DANCE", "ERR unknown_command"), ("x".repeat(16_385), "BYE too_long"))
  with_grace(() => {
    expect send("bob/phone", line) == reply and heard("ann/phone") == "AWAY 1"
  })
}

test "however a drop, a TAKE and some messages race, the taker gets each message once and in order" {
  with_grace(() => {
    sign_in(["bob/laptop"])
    moves = [("bob/phone", "DANCE"), ("bob/laptop", "TAKE 1 0"), ("ann/phone", "SAY 1 a\nSAY 1 b")]
    replies = simulate(only: [], () => {
      first = Sim.below(3)
      tasks.map(moves[first..] + moves[..first], ((device, request)) => send(device, request))
    })

    expect replies.has("OK 0 | RESUMED 1 ann phone | MESSAGE 1 a | MESSAGE 1 b")
    wait(20s)
    expect send("bob/laptop", "CURRENT") == "OK 1 ann here"
  })
}

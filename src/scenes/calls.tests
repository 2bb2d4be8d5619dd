// Ringing, answering, declining and hanging up.
import sim
import tasks
import server/scenarios { close, wait }
import ../main { with_server }
import ../scene { heard, hello, send, sign_in, token_of }

with scenarios

test "a call rings every device, and the first to answer is connected" {
  with_server(() => {
    sign_in(["ann/phone", "ann/laptop", "bob/phone", "bob/laptop", "bob/tablet"])
    expect send("ann/phone", "CALL bob") == "OK 1"
    expect send("bob/laptop", "ANSWER 1") == "RING 1 ann bob | OK | CONNECTED 1 ann phone"
    expect heard("bob/phone") == "RING 1 ann bob | STOP 1 answered_elsewhere"
    expect send("bob/tablet", "ANSWER 1") == "RING 1 ann bob | STOP 1 answered_elsewhere | ERR gone"

    wait(1m)
    expect send("ann/phone", "HANGUP 1") == "CONNECTED 1 bob laptop | OK"
    expect heard("bob/laptop") == "ENDED 1 hung_up"
    expect heard("ann/laptop") == "" and heard("bob/phone") == ""
  })
}

test "a call that nobody answers stops ringing after 30 seconds" {
  with_server(() => {
    sign_in(["ann/phone", "bob/phone"])
    for call in 1..=2 {
      expect send("ann/phone", "CALL bob") == "OK {call}"
      wait(29s)
      expect heard("bob/phone") == "RING {call} ann bob"
      wait(1s)
      expect heard("bob/phone") == "STOP {call} no_answer"
      expect heard("ann/phone") == "FAILED {call} no_answer"
    }
  })
}

test "a dropped connection ends its call" {
  with_server(() => {
    sign_in(["ann/phone", "bob/phone"])
    expect send("ann/phone", "CALL bob") == "OK 1"
    close("ann/phone")
    expect heard("bob/phone") == "RING 1 ann bob | STOP 1 canceled"
    expect send("bob/phone", "CALL ann") == "OK 2 | FAILED 2 offline"
  })
}

// `simulate` runs these many times, with the server's tasks in different orders.
test "of the devices that answer at once, one wins and the others are told once to stop" {
  with_server(() => {
    devices = ["bob/phone", "bob/laptop", "bob/tablet"]
    sign_in(devices)
    sign_in(["ann/phone"])
    expect send("ann/phone", "CALL bob") == "OK 1"
    for device in devices { expect heard(device) == "RING 1 ann bob" }

    replies = simulate(only: [], () => tasks.map(devices, device => send(device, "ANSWER 1")))
    lost = "STOP 1 answered_elsewhere | ERR gone"
    expect replies.sorted() == ["OK | CONNECTED 1 ann phone", lost, lost]
    winner = replies.find_where(reply => reply != lost) else panic("one won")
    expect heard("ann/phone") == "CONNECTED 1 {devices[winner].replace("/", " ")}"
  })
}

test "declining on one device stops them all" {
  with_server(() => {
    sign_in(["ann/phone", "bob/phone", "bob/laptop"])
    expect send("ann/phone", "CALL bob") == "OK 1"
    expect send("bob/phone", "DECLINE 1") == "RING 1 ann bob | OK | STOP 1 declined"
    expect send("bob/laptop", "ANSWER 1") == "RING 1 ann bob | STOP 1 declined | ERR gone"
    expect heard("ann/phone") == "FAILED 1 declined"
  })
}

test "when an answer, a decline and a hang-up race, everyone hears the same outcome" {
  with_server(() => {
    sign_in(["ann/phone", "bob/phone", "bob/laptop"])
    expect send("ann/phone", "CALL bob") == "OK 1"
    for device in ["bob/phone", "bob/laptop"] { expect heard(device) == "RING 1 ann bob" }

    moves = [("bob/phone", "ANSWER 1"), ("bob/laptop", "DECLINE 1"), ("ann/phone", "HANGUP 1")]
    replies = simulate(only: [], () => {
      first = Sim.below(3)
      told = tasks.map_index(3, i => {
        (device, request) = moves[(first + i) % 3]
        send(device, request)
      })

      List.filled_by(3, i => told[(i + 3 - first) % 3])
    })

    answered: List<Text> = [
      "OK | CONNECTED 1 ann phone | ENDED 1 hung_up",
      "STOP 1 answered_elsewhere | ERR gone",
      "CONNECTED 1 bob phone | OK",
    ]
    declined: List<Text> = [
      "STOP 1 declined | ERR gone",
      "OK | STOP 1 declined",
      "FAILED 1 declined | ERR gone",
    ]
    canceled: List<Text> = ["STOP 1 canceled | ERR gone", "STOP 1 canceled | ERR gone", "OK"]
    expect replies == answered or replies == declined or replies == canceled
  })
}

test "only a device that's in a call can answer, decline or end it" {
  with_server(() => {
    sign_in(["ann/phone", "ann/laptop", "bob/phone", "cat/phone"])
    expect send("ann/phone", "CALL bob") == "OK 1"
    for request in ["ANSWER 1", "DECLINE 1", "HANGUP 1"] {
      expect send("cat/phone", request) == "ERR gone" and send("ann/laptop", request) == "ERR gone"
    }

    expect send("ann/phone", "ANSWER 1") == "ERR gone"
    expect send("bob/phone", "HANGUP 1") == "RING 1 ann bob | ERR gone"
    expect send("bob/phone", "ANSWER 1") == "OK | CONNECTED 1 ann phone"
    expect send("bob/phone", "DECLINE 1") == "ERR gone"
    expect send("cat/phone", "HANGUP 1") == "ERR gone"
  })
}

test "a person is in one call at a time, and is busy to the others" {
  with_server(() => {
    sign_in(["ann/phone", "ann/laptop", "bob/phone", "cat/phone"])
    expect send("ann/phone", "CALL ann") == "ERR self_call"
    expect send("ann/phone", "CALL zed") == "ERR unknown_name"
    expect send("ann/phone", "CALL bob") == "OK 1"
    expect send("ann/laptop", "CALL cat") == "ERR in_call"
    expect send("cat/phone", "CALL ann") == "OK 2 | FAILED 2 busy"
    expect send("cat/phone", "CALL bob") == "OK 3"
    expect send("bob/phone", "ANSWER 1")
      == "RING 1 ann bob | RING 3 cat bob | OK | CONNECTED 1 ann phone | STOP 3 busy"
    expect heard("cat/phone") == "FAILED 3 busy"
  })
}

test "a call follows a person's devices as they come and go" {
  with_server(() => {
    sign_in(["ann/phone", "bob/phone"])
    expect send("ann/phone", "CALL bob") == "OK 1"
    expect send("again", "HELLO {token_of("bob")} phone") == "OK bob | RING 1 ann bob"
    expect heard("bob/phone") == "RING 1 ann bob | STOP 1 offline | BYE replaced"
    expect hello("bob/laptop") == "OK bob | RING 1 ann bob"
    close("again")
    expect heard("ann/phone") == ""
    close("bob/laptop")
    expect heard("ann/phone") == "FAILED 1 offline"
  })
}

// What the two ends of a connected call say to each other.
import server/scenarios { close }
import ../main { with_server }
import ../scene { connect_ann_and_bob, heard, send, sign_in }

with scenarios

test "messages pass between the two ends of a call, and nowhere else" {
  with_server(() => {
    connect_ann_and_bob()
    sign_in(["ann/laptop", "bob/laptop", "cat/phone"])
    expect send("ann/phone", "SAY 1  héllo,  Bob") == "OK"
    expect send("bob/phone", "SAY 1 hi") == "MESSAGE 1  héllo,  Bob | OK"
    for other in ["ann/laptop", "bob/laptop", "cat/phone"] {
      expect send(other, "SAY 1 psst") == "ERR gone"
    }

    close("bob/phone")
    expect send("ann/phone", "SAY 1 bye") == "MESSAGE 1 hi | ENDED 1 disconnected | ERR gone"
    expect send("ann/phone", "CALL bob") == "OK 2"
    expect send("ann/phone", "SAY 2 early") == "ERR not_connected"
    expect heard("bob/laptop") == "RING 2 ann bob"
  })
}

test "a message can't be empty or pass for a line of the server's" {
  with_server(() => {
    connect_ann_and_bob()
    for request in ["SAY", "SAY 1", "SAY 1 ", "SAY 1 a\rENDED 1 hung_up"] {
      expect send("ann/phone", request) == "ERR bad_arguments"
    }

    expect heard("bob/phone") == ""
  })
}

test "a flood of messages is refused, and doesn't disconnect a peer that's slow to read" {
  with_server(() => {
    connect_ann_and_bob()
    text = "x".repeat(16_000)
    replies = List.filled_by(30, _ => send("ann/phone", "SAY 1 {text}"))
    accepted = replies.count(reply => reply == "OK")
    expect 0 < accepted < 30 and replies[accepted..].all(reply => reply == "ERR peer_behind")

    expect send("ann/phone", "HANGUP 1") == "OK"
    expect heard("bob/phone") == "MESSAGE 1 {text} | ".repeat(accepted) + "ENDED 1 hung_up"
  })
}

// Moving an end of a connected call to another device, by CURRENT and TAKE.
import tasks
import server/scenarios { close }
import ../main { with_server }
import ../scene { connect_ann_and_bob, heard, send, sign_in }

with scenarios

test "CURRENT names a connected call to each of its people's devices, and to no other" {
  with_server(() => {
    connect_ann_and_bob()
    sign_in(["bob/laptop", "cat/phone", "dan/phone"])
    expect send("ann/phone", "CURRENT") == "OK 1 bob here"
    expect send("bob/laptop", "CURRENT") == "OK 1 ann elsewhere"
    expect send("bob/laptop", "CURRENT 1") == "ERR bad_arguments"
    expect send("cat/phone", "CURRENT\nCALL dan\nCURRENT") == "ERR gone | OK 2 | ERR gone"
    expect send("dan/phone", "CURRENT") == "RING 2 cat dan | ERR gone"
    expect send("ann/phone", "HANGUP 1\nCURRENT") == "OK | ERR gone"
  })
}

test "a call moves to another device, and leaves the first outside it" {
  with_server(() => {
    connect_ann_and_bob()
    expect send("ann/phone", "SAY 1 one") == "OK"
    sign_in(["bob/laptop"])
    expect send("bob/laptop", "CURRENT") == "OK 1 ann elsewhere"
    expect send("bob/laptop", "TAKE 1") == "OK 0 | RESUMED 1 ann phone"
    expect heard("bob/phone") == "MESSAGE 1 one | ENDED 1 moved"
    expect send("ann/phone", "SAY 1 two") == "RESUMED 1 bob laptop | OK"
    expect send("bob/phone", "HANGUP 1\nSAY 1 x") == "ERR gone | ERR gone"
    expect send("bob/laptop", "CURRENT\nTAKE 1") == "MESSAGE 1 two | OK 1 ann here | ERR in_call"
    close("bob/laptop")
    expect heard("ann/phone") == "ENDED 1 disconnected" and heard("bob/phone") == ""
  })
}

test "a count gets the later messages of this call, and none of an earlier one" {
  with_server(() => {
    connect_ann_and_bob()
    sign_in(["bob/laptop"])
    expect send("ann/phone", "SAY 1 secret\nHANGUP 1\nCALL bob") == "OK | OK | OK 2"
    expect send("bob/phone", "ANSWER 2\nSAY 2 hi").ends_with("CONNECTED 2 ann phone | OK")
    expect send("ann/phone", "SAY 2 one\nSAY 2 two").ends_with("MESSAGE 2 hi | OK | OK")
    expect send("bob/laptop", "TAKE 1 0\nTAKE 2 3").ends_with("ERR gone | ERR bad_arguments")
    expect send("bob/laptop", "TAKE 2 0")
      == "OK 1 | RESUMED 2 ann phone | MESSAGE 2 one | MESSAGE 2 two"
    expect heard("bob/phone") == "MESSAGE 2 one | MESSAGE 2 two | ENDED 2 moved"
    expect send("bob/phone", "TAKE 2 2") == "OK 1 | RESUMED 2 ann phone"
  })
}

test "of two devices that take a call at once, the later one has it" {
  with_server(() => {
    connect_ann_and_bob()
    devices = ["bob/laptop", "bob/tablet"]
    sign_in(devices)
    replies = simulate(only: [], () => tasks.map(devices, device => send(device, "TAKE 1")))
    taken = "OK 0 | RESUMED 1 ann phone"
    expect replies.sorted() == [taken, "{taken} | ENDED 1 moved"]

    (first, last) = if replies[0] == taken { ("tablet", "laptop") } else { ("laptop", "tablet") }
    expect send("ann/phone", "SAY 1 hi") == "RESUMED 1 bob {first} | RESUMED 1 bob {last} | OK"
    expect heard("bob/{last}") == "MESSAGE 1 hi" and heard("bob/{first}") == ""
    expect heard("bob/phone") == "ENDED 1 moved"
  })
}

// Setting forwarding rules, and following them.
import server/scenarios { wait }
import ../main { with_server }
import ../scene { connect_ann_and_bob, heard, restart_with_people, send, sign_in }

with scenarios

test "a call goes on to the next person when it's unanswered, and again when it's declined" {
  with_server(() => {
    sign_in(["ann/phone", "bob/phone", "cat/phone", "dan/phone"])
    expect send("bob/phone", "FORWARD no_answer cat") == "OK"
    expect send("cat/phone", "FORWARD declined dan") == "OK"
    expect send("ann/phone", "CALL bob") == "OK 1"
    expect heard("cat/phone") == ""

    wait(50s)
    expect heard("bob/phone") == "RING 1 ann bob | STOP 1 no_answer"
    expect send("cat/phone", "DECLINE 1") == "RING 1 ann bob | OK | STOP 1 declined"

    // Dan gets his own 30 seconds, though Cat's would have run out by now.
    wait(25s)
    expect send("dan/phone", "ANSWER 1") == "RING 1 ann bob | OK | CONNECTED 1 ann phone"
    expect heard("ann/phone") == "CONNECTED 1 dan phone"
  })
}

test "a forwarding loop rings each device once, and then the call fails" {
  with_server(() => {
    sign_in(["ann/phone", "bob/phone", "cat/phone"])
    expect send("bob/phone", "FORWARD no_answer cat") == "OK"
    expect send("cat/phone", "FORWARD no_answer bob") == "OK"
    expect send("ann/phone", "CALL bob") == "OK 1"
    wait(3m)
    for device in ["bob/phone", "cat/phone"] {
      expect heard(device) == "RING 1 ann bob | STOP 1 no_answer"
    }

    expect heard("ann/phone") == "FAILED 1 no_answer"

    expect send("bob/phone", "FORWARD always cat") == "OK"
    expect send("cat/phone", "FORWARD always bob") == "OK"
    expect send("ann/phone", "CALL bob") == "OK 2 | FAILED 2 no_route"
    expect heard("bob/phone") == "" and heard("cat/phone") == ""
  })
}

test "the caller is told that someone was busy, and not that their stand-in was offline" {
  with_server(() => {
    connect_ann_and_bob()
    sign_in(["cat/phone"])
    expect send("bob/phone", "FORWARD busy dan") == "OK"
    expect send("cat/phone", "CALL bob") == "OK 2 | FAILED 2 busy"
    sign_in(["dan/phone"])
    expect send("cat/phone", "CALL bob") == "OK 3" and heard("dan/phone") == "RING 3 cat bob"
  })
}

test "rules outlast a restart, but someone who has lost their token no longer routes calls" {
  with_server(() => {
    sign_in(["ann/phone", "bob/phone", "cat/phone"])
    expect send("bob/phone", "FORWARD busy zed") == "ERR unknown_name"
    expect send("bob/phone", "FORWARD never cat") == "ERR bad_arguments"
    for request in [
      "FORWARD busy ann",
      "FORWARD offline cat",
      "FORWARD always dan",
      "UNFORWARD always",
    ] {
      expect send("bob/phone", request) == "OK"
    }

    expect send("cat/phone", "FORWARD always dan") == "OK"
    restart_with_people(["ann", "bob", "dan"])
    sign_in(["ann/laptop", "dan/laptop"])
    expect send("ann/laptop", "CALL bob") == "OK 1 | FAILED 1 offline"
    sign_in(["bob/laptop"])
    expect send("bob/laptop", "RULES") == "OK 2 | RULE offline cat | RULE busy ann"
  })
}

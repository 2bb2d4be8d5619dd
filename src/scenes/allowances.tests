// How often a person may sign in, CALL and TAKE.
import server/scenarios { wait }
import ../main { with_server }
import ../scene { connect_ann_and_bob, send, sign_in, token_of }

with scenarios

test "a person may place 120 calls a minute, from all of their devices together" {
  with_server(() => {
    sign_in(["ann/phone", "ann/laptop", "cat/phone"])
    replies = send("ann/phone", "CALL bob\n".repeat(120) + "CALL bob")
    expect replies.ends_with("OK 120 | FAILED 120 offline | ERR try_later")
    expect send("ann/laptop", "CALL bob") == "ERR try_later"
    expect send("cat/phone", "CALL bob") == "OK 121 | FAILED 121 offline"
    wait(2m)
    expect send("ann/laptop", "CALL bob") == "OK 122 | FAILED 122 offline"
  })
}

test "two people who call each other end up in one call, even if one has no calls left" {
  with_server(() => {
    sign_in(["ann/phone", "bob/phone"])
    expect send("bob/phone", "CALL cat\n".repeat(120) + "CALL ann").ends_with("ERR try_later")
    expect send("ann/phone", "CALL bob") == "OK 121"
    expect send("bob/phone", "CALL ann") == "RING 121 ann bob | OK 121 | CONNECTED 121 ann phone"
    expect send("bob/phone", "HANGUP 121\nCALL ann") == "OK | ERR try_later"
  })
}

test "a person may send 120 TAKEs a minute, counting those that are refused" {
  with_server(() => {
    connect_ann_and_bob()
    sign_in(["ann/laptop", "bob/laptop", "bob/tablet"])
    for request in ["TAKE", "TAKE x", "TAKE 1 -1", "TAKE 1 0 0"] {
      expect send("bob/phone", request) == "ERR bad_arguments"
    }

    expect send("bob/phone", "TAKE 7\n".repeat(118) + "TAKE 1").ends_with("gone | ERR in_call")
    expect send("bob/laptop", "TAKE 1") == "OK 0 | RESUMED 1 ann phone"
    expect send("bob/laptop", "TAKE 7\nTAKE 1") == "ERR gone | ERR in_call"
    expect send("bob/tablet", "TAKE 1\nTAKE 1 99") == "ERR try_later | ERR try_later"

    // That leaves Ann's TAKEs and Bob's CALLs alone.
    expect send("ann/laptop", "TAKE 1\nHANGUP 1") == "OK 0 | RESUMED 1 bob laptop | OK"
    expect send("bob/tablet", "CALL ann") == "OK 2"
    expect send("ann/laptop", "ANSWER 2") == "RING 2 bob ann | OK | CONNECTED 2 bob tablet"
    wait(61s)
    expect send("bob/phone", "TAKE 2") == "ENDED 1 moved | OK 0 | RESUMED 2 ann laptop"
  })
}

test "a person may sign in 120 times a minute" {
  with_server(() => {
    replies = List.filled_by(121, i => send("try-{i}", "HELLO {token_of("ann")} phone"))
    expect replies.count(reply => reply == "OK ann") == 120 and replies[120] == "ERR try_later"
  })
}

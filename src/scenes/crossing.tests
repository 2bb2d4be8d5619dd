// Calls that cross, because each has reached the other's caller.
import tasks
import server/scenarios
import ../main { with_server }
import ../scene { all_hear, heard, missed, send, sign_in, sign_in_phones }

with scenarios

test "two people who call each other at the same moment end up in one call" {
  with_server(() => {
    sign_in(["ann/phone", "bob/phone"])
    moves = [("ann/phone", "CALL bob"), ("bob/phone", "CALL ann")]
    replies =
      simulate(only: [], () => tasks.map(moves, ((device, request)) => send(device, request)))

    ann_first: List<Text> = [
      "OK 1 | CONNECTED 1 bob phone",
      "RING 1 ann bob | OK 1 | CONNECTED 1 ann phone",
    ]
    bob_first: List<Text> = [
      "RING 1 bob ann | OK 1 | CONNECTED 1 bob phone",
      "OK 1 | CONNECTED 1 ann phone",
    ]
    expect replies == ann_first or replies == bob_first
    expect send("ann/phone", "SAY 1 snap") == "OK" and heard("bob/phone") == "MESSAGE 1 snap"
  })
}

test "calling back stops the other devices, and nobody else can cut in that way" {
  with_server(() => {
    sign_in(["ann/phone", "bob/phone", "bob/laptop", "cat/phone"])
    expect send("ann/phone", "CALL bob") == "OK 1"
    expect send("cat/phone", "CALL ann") == "OK 2 | FAILED 2 busy"
    expect send("bob/laptop", "CALL ann") == "RING 1 ann bob | OK 1 | CONNECTED 1 ann phone"
    expect heard("bob/phone") == "RING 1 ann bob | STOP 1 answered_elsewhere"
  })
}

// ## Through groups and rules

test "two members who call their group at the same moment end up in one call" {
  with_server(() => {
    sign_in(["ann/phone", "bob/phone", "cat/phone"])
    expect send("ann/phone", "GROUP all ann bob cat") == "OK"
    expect send("ann/phone", "CALL ann/all") == "OK 1"
    expect send("bob/phone", "CALL ann/all") == "RING 1 ann ann/all | OK 1 | CONNECTED 1 ann phone"
    expect heard("cat/phone") == "RING 1 ann ann/all | STOP 1 answered_elsewhere"
  })
}

test "of three members who call their group at the same moment, two end up in one call" {
  with_server(() => {
    devices = ["ann/phone", "bob/phone", "cat/phone"]
    sign_in(devices)
    expect send("ann/phone", "GROUP all ann bob cat") == "OK"
    replies = simulate(only: [], () => tasks.map(devices, device => send(device, "CALL ann/all")))

    // The second joins the first, and the third finds them both busy.
    expect replies.count(reply => reply.contains("OK 1 | CONNECTED 1 ")) == 2
    expect replies.count(reply => {
      reply.ends_with(" ann/all | STOP 1 answered_elsewhere | OK 2 | FAILED 2 busy")
    }) == 1
  })
}

test "a call that crosses several joins the one whose caller is nearest, or else is named first" {
  (members, joined) = each(
    ("ann/inner cat", "OK 2 | CONNECTED 2 cat phone"),
    ("cat bob", "OK 2 | CONNECTED 2 cat phone"),
    ("bob cat", "OK 1 | CONNECTED 1 bob phone"),
  )
  with_server(() => {
    sign_in(["ann/phone", "bob/phone", "cat/phone"])
    expect send("ann/phone", "GROUP inner bob") == "OK"
    expect send("ann/phone", "GROUP all {members}") == "OK"
    expect send("bob/phone", "CALL ann") == "OK 1" and send("cat/phone", "CALL ann") == "OK 2"
    expect heard("ann/phone") == "RING 1 bob ann | RING 2 cat ann"

    other = if joined.contains("bob") { 2 } else { 1 }
    expect send("ann/phone", "CALL ann/all") == "{joined} | STOP {other} busy"
  })
}

test "two people who call each other end up in one call, even if one forwards everything" {
  with_server(() => {
    sign_in(["ann/phone", "bob/phone", "cat/phone"])
    expect send("bob/phone", "FORWARD always cat") == "OK"
    expect send("ann/phone", "CALL bob") == "OK 1"
    expect send("bob/phone", "CALL ann") == "OK 1 | CONNECTED 1 ann phone"
    expect heard("cat/phone") == "RING 1 ann bob | STOP 1 answered_elsewhere"
  })
}

// ## After declining

// Cat forwards to Eve, whose call 1 is ringing Ann and Dan. Ann has a desk of these members.
fn ring_ann_and_dan(members: Str) {
  sign_in_phones("ann bob cat dan eve")
  expect send("cat/phone", "FORWARD always eve") == "OK"
  expect send("ann/phone", "GROUP desk {members}") == "OK"
  expect send("eve/phone", "GROUP two ann dan\nCALL eve/two") == "OK | OK 1"
  all_hear(["ann/phone", "dan/phone"], "RING 1 eve eve/two")
}

test "a call to a desk doesn't join one that its caller has declined" {
  members = each("bob cat", "bob eve")
  with_server(() => {
    ring_ann_and_dan(members)
    expect send("ann/phone", "DECLINE 1") == "OK | STOP 1 declined"
    expect send("ann/phone", "CALL ann/desk") == "OK 2"
    all_hear(["eve/phone", "dan/phone"], "")
    expect send("bob/phone", "ANSWER 2") == "RING 2 ann ann/desk | OK | CONNECTED 2 ann phone"
    expect heard("ann/phone") == "CONNECTED 2 bob phone"
    expect send("dan/phone", "ANSWER 1") == "OK | CONNECTED 1 eve phone"
    expect heard("eve/phone") == "CONNECTED 1 dan phone"
  })
}

test "the caller of a declined call is busy through a rule, and is joined by name" {
  with_server(() => {
    ring_ann_and_dan("bob cat")
    expect send("ann/phone", "DECLINE 1") == "OK | STOP 1 declined"
    expect send("ann/phone", "CALL cat") == "OK 2 | FAILED 2 busy"
    expect missed("cat/phone") == "OK 1 | MISSED 1 ann cat"
    expect missed("eve/phone") == "OK 1 | MISSED 2 ann cat"
    expect send("ann/phone", "CALL eve") == "OK 1 | CONNECTED 1 eve phone"
    expect heard("dan/phone") == "STOP 1 answered_elsewhere"
  })
}

test "a call to a desk joins one that its caller hasn't declined" {
  with_server(() => {
    ring_ann_and_dan("bob cat")
    expect send("ann/phone", "CALL ann/desk") == "OK 1 | CONNECTED 1 eve phone"
    expect heard("bob/phone") == ""
  })
}

test "a call that passes over a declined one may still cross another" {
  with_server(() => {
    ring_ann_and_dan("eve bob")
    expect send("ann/phone", "DECLINE 1") == "OK | STOP 1 declined"
    expect send("bob/phone", "CALL ann") == "OK 2"
    expect send("ann/phone", "CALL ann/desk") == "RING 2 bob ann | OK 2 | CONNECTED 2 bob phone"
    all_hear(["eve/phone", "dan/phone"], "")
  })
}

// Making groups, and calling them.
import server/scenarios { power_loss, start }
import ../main { with_server }
import ../scene { heard, restart_with_people, send, sign_in, sign_in_phones }

with scenarios

test "a group rings all of its members but the caller, and one who declines stops only their own devices" {
  with_server(() => {
    sign_in(["ann/phone", "ann/laptop", "bob/phone", "cat/phone", "dan/phone"])
    expect send("cat/phone", "GROUP desk cat dan") == "OK"
    expect send("ann/phone", "GROUP all ann bob cat cat/desk") == "OK"
    expect send("ann/phone", "CALL ann/all") == "OK 1"
    expect send("bob/phone", "DECLINE 1") == "RING 1 ann ann/all | OK | STOP 1 declined"
    expect send("dan/phone", "ANSWER 1") == "RING 1 ann ann/all | OK | CONNECTED 1 ann phone"
    expect heard("cat/phone") == "RING 1 ann ann/all | STOP 1 answered_elsewhere"
    expect heard("bob/phone") == "" and heard("ann/laptop") == ""
  })
}

test "a group is its owner's to change, and outlasts a power failure" {
  with_server(() => {
    sign_in(["ann/phone", "bob/phone"])
    expect send("ann/phone", "GROUP team bob zed") == "ERR unknown_name"
    expect send("ann/phone", "GROUP team bob/team") == "ERR unknown_name"
    expect send("ann/phone", "GROUP team bob cat") == "OK"
    expect send("bob/phone", "GROUP ann/team bob") == "ERR bad_arguments"
    expect send("bob/phone", "UNGROUP team") == "OK" and send("bob/phone", "GROUPS") == "OK 0"

    power_loss()
    start([])
    sign_in(["ann/laptop"])
    expect send("ann/laptop", "GROUPS") == "OK 1 | GROUP ann/team bob cat"
    expect send("ann/laptop", "UNGROUP team") == "OK"
    expect send("ann/laptop", "CALL ann/team") == "ERR unknown_name"
  })
}

test "a group outlasts its owner's token" {
  with_server(() => {
    sign_in_phones("ann bob cat dan eve")
    expect send("cat/phone", "GROUP desk cat dan") == "OK"
    restart_with_people(["ann", "bob", "dan"])
    sign_in(["ann/laptop", "dan/laptop"])
    expect send("ann/laptop", "CALL cat") == "ERR unknown_name"
    expect send("ann/laptop", "CALL cat/desk") == "OK 1"
    expect heard("dan/laptop") == "RING 1 ann cat/desk"
  })
}

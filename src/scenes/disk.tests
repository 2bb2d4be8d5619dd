// Saving groups and rules on a disk that's full, slow or failing.
import server/scenarios { set_disk_fault, wait }
import ../main { with_server }
import ../scene { connect_ann_and_bob, heard, send, sign_in }

with scenarios

test "calls go on while the disk is full" {
  with_server(() => {
    sign_in(["cat/phone"])
    set_disk_fault(:full)
    expect send("cat/phone", "GROUP team bob") == "ERR down"
    connect_ann_and_bob()
    set_disk_fault(:ok)
    expect send("cat/phone", "GROUPS") == "OK 0"
  })
}

test "a slow disk holds up only the request that needs it, and what follows on that connection" {
  with_server(() => {
    sign_in(["ann/phone", "bob/phone", "bob/laptop"])
    set_disk_fault(:slow(5s))
    expect send("bob/phone", "PING\nGROUP team cat") == "OK"
    expect send("ann/phone", "CALL bob") == "OK 1"
    expect heard("bob/laptop") == "RING 1 ann bob"
    wait(10s)
    expect heard("bob/phone") == "RING 1 ann bob | OK"
    set_disk_fault(:ok)
  })
}

// This runs many times, each with a crash, a power loss or a bad disk at a different step.
test "whatever fails, a rule that was confirmed is kept" {
  with_server(() => {
    sign_in(["bob/phone"])
    reply = simulate(() => send("bob/phone", "FORWARD busy cat"))
    sign_in(["bob/laptop"])
    rules = send("bob/laptop", "RULES")
    expect rules == "OK 1 | RULE busy cat" or (rules == "OK 0" and reply != "OK")
  })
}

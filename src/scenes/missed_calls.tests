// Who misses a call, and saving, listing and clearing missed calls.
import time
import server/scenarios { power_loss, set_disk_fault, start, wait }
import ../main { with_crowd, with_server }
import ../scene { heard, missed, send, sign_in, sign_in_phones }

with scenarios

test "a call that nobody answers is missed by all that it reached, unless they declined" {
  with_server(() => {
    sign_in(["ann/phone", "bob/phone", "cat/phone"])
    expect send("ann/phone", "GROUP all ann bob cat dan") == "OK"
    expect send("ann/phone", "CALL ann/all") == "OK 1"
    expect send("bob/phone", "DECLINE 1") == "RING 1 ann ann/all | OK | STOP 1 declined"
    expect send("ann/phone", "HANGUP 1") == "OK"
    expect heard("cat/phone") == "RING 1 ann ann/all | STOP 1 canceled"

    expect send("ann/phone", "CALL ann/all") == "OK 2"
    expect send("bob/phone", "ANSWER 2") == "RING 2 ann ann/all | OK | CONNECTED 2 ann phone"
    expect heard("cat/phone") == "RING 2 ann ann/all | STOP 2 answered_elsewhere"
    expect heard("ann/phone") == "CONNECTED 2 bob phone"

    sign_in(["dan/phone"])
    expect missed("ann/phone") == "OK 0" and missed("bob/phone") == "OK 0"
    expect missed("cat/phone") == "OK 1 | MISSED 1 ann ann/all"
    expect missed("dan/phone") == "OK 1 | MISSED 2 ann ann/all"
  })
}

test "missed calls are numbered by when they ended, and have the time at which they were placed" {
  with_server(() => {
    sign_in_phones("ann bob cat dan eve")
    expect send("ann/phone", "CALL bob") == "OK 1"
    wait(1s)
    expect send("cat/phone", "CALL bob") == "OK 2"
    expect send("cat/phone", "HANGUP 2") == "OK" and send("ann/phone", "HANGUP 1") == "OK"
    expect heard("bob/phone")
      == "RING 1 ann bob | RING 2 cat bob | STOP 2 canceled | STOP 1 canceled"
    expect missed("bob/phone") == "OK 2 | MISSED 2 ann bob | MISSED 1 cat bob"

    times = send("bob/phone", "MISSED").words().filter_map(word => time.parse(word))
    expect times is [anns, cats] and anns < cats
  })
}

test "clearing missed calls leaves those that came later, even across a restart" {
  with_server(() => {
    sign_in(["ann/phone"])
    expect send("ann/phone", "CALL bob") == "OK 1 | FAILED 1 offline"
    power_loss()
    start([])
    sign_in(["cat/phone"])
    expect send("cat/phone", "CALL bob") == "OK 1 | FAILED 1 offline"

    sign_in(["bob/phone"])
    expect missed("bob/phone") == "OK 2 | MISSED 2 cat bob | MISSED 1 ann bob"
    expect send("cat/phone", "CLEAR 2") == "OK" and send("bob/phone", "CLEAR 1") == "OK"
    expect missed("bob/phone") == "OK 1 | MISSED 2 cat bob"
  })
}

test "clearing missed calls removes those that were still waiting for the disk" {
  with_server(() => {
    sign_in(["ann/phone"])
    set_disk_fault(:slow(1s))
    for call in 1..=2 {
      expect send("ann/phone", "CALL bob") == "OK {call} | FAILED {call} offline"
    }

    sign_in(["bob/phone"])
    expect send("bob/phone", "CLEAR 99") == ""
    wait(10s)
    expect heard("bob/phone") == "OK"
    expect missed("bob/phone") == "OK 0"
    set_disk_fault(:ok)
  })
}

test "CLEAR removes just the calls up to its number, however many of them have been saved" {
  saved_count = each(0..=3)
  through = each(0..=4)
  with_server(() => {
    sign_in(["ann/phone"])
    for call in 1..=3 {
      if call == saved_count + 1 { set_disk_fault(:slow(1s)) }
      expect send("ann/phone", "CALL bob") == "OK {call} | FAILED {call} offline"
    }

    sign_in(["bob/phone"])
    reply = send("bob/phone", "CLEAR {through}")
    wait(10s)
    expect reply + heard("bob/phone") == "OK"

    left = [3, 2, 1].filter(number => number > through)
    expect missed("bob/phone")
      == "OK {left.size}" + left.map(number => " | MISSED {number} ann bob").join("")
    set_disk_fault(:ok)
  })
}

test "on a full disk, CLEAR waits only for the calls that it names, and then gives up" {
  with_server(() => {
    sign_in(["ann/phone"])
    expect send("ann/phone", "CALL bob") == "OK 1 | FAILED 1 offline"
    set_disk_fault(:full)
    expect send("ann/phone", "CALL bob") == "OK 2 | FAILED 2 offline"
    sign_in(["bob/phone"])
    expect send("bob/phone", "CLEAR 0") == "OK"
    expect send("bob/phone", "CLEAR 2") == ""
    wait(5s)
    expect heard("bob/phone") == "ERR down"
    set_disk_fault(:ok)
  })
}

test "a call that's missed while the disk is full is listed once there's room, and never left out" {
  with_server(() => {
    sign_in(["ann/phone"])
    set_disk_fault(:full)
    expect send("ann/phone", "CALL bob") == "OK 1 | FAILED 1 offline"
    sign_in(["bob/phone"])
    expect missed("ann/phone") == "OK 0" and missed("bob/phone") == ""
    wait(5s)
    expect heard("bob/phone") == "ERR down"

    set_disk_fault(:ok)
    wait(10s)
    expect missed("bob/phone") == "OK 1 | MISSED 1 ann bob"
  })
}

test "whatever fails, a missed call is listed at most once, and stays once it has been listed" {
  with_server(() => {
    sign_in(["ann/phone", "bob/phone"])
    expect send("ann/phone", "CALL bob") == "OK 1" and heard("bob/phone") == "RING 1 ann bob"
    seen = simulate(() => {
      _ = send("ann/phone", "HANGUP 1")
      missed("bob/phone")
    })

    wait(10s)
    sign_in(["bob/laptop"])
    listed = missed("bob/laptop")
    expect listed == "OK 1 | MISSED 1 ann bob" or (listed == "OK 0" and not seen.contains("MISSED"))
  })
}

test "MISSED and CLEAR wait out a burst of missed calls, for as long as they're being saved" {
  (request, reply) = each(("MISSED", "OK 60 | "), ("CLEAR 99999", "OK"))
  set_time_limit(120s)
  with_crowd(() => {
    sign_in_phones("ann")
    set_disk_fault(:slow(2s))
    expect send("ann/phone", "CALL cat\n".repeat(59) + "CALL cat").ends_with("FAILED 60 offline")
    sign_in_phones("m0")
    expect send("m0/phone", request) == ""
    wait(5s)
    expect heard("m0/phone") == ""
    wait(20s)
    expect heard("m0/phone").starts_with(reply)
    set_disk_fault(:ok)
  })
}

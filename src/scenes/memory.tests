// What's refused while memory is short. The scripts in test/ fill it for real.
import runtime
import sim
import server/scenarios { close, wait }
import ../main { with_grace, with_server }
import ../scene { connect_ann_and_bob, heard, missed, send, sign_in, token_of }

with scenarios

test "with memory short, just the requests that bring new work are refused" {
  (device, request, reply) = each(
    ("eve/phone", "CALL cat", "ERR down"),
    ("ann/phone", "SAY 1 hi", "ERR down"),
    ("eve/phone", "GROUP more ann", "ERR down"),
    ("eve/phone", "FORWARD always ann", "ERR down"),
    ("eve/phone", "GROUPS", "ERR down"),
    ("newcomer", "HELLO {token_of("eve")} laptop", "BYE full"),
    ("eve/phone", "CALL nobody\nSAY 1 hi", "ERR unknown_name | ERR gone"),
    ("eve/phone", "UNGROUP team\nUNFORWARD busy\nRULES", "OK | OK | OK 0"),
    ("eve/phone", "CLEAR 9\nMISSED\nPING", "OK | OK 0 | OK"),
    ("ann/phone", "CURRENT\nHANGUP 1", "OK 1 bob here | OK"),
    ("bob/laptop", "TAKE 1", "OK 0 | RESUMED 1 ann phone"),
    ("dan/phone", "DECLINE 2", "OK | STOP 2 declined"),
  )
  with_server(() => {
    connect_ann_and_bob()
    sign_in(["bob/laptop", "cat/phone", "dan/phone", "eve/phone"])
    expect send("eve/phone", "GROUP team ann\nFORWARD busy ann") == "OK | OK"
    expect send("cat/phone", "CALL dan") == "OK 2" and heard("dan/phone") == "RING 2 cat dan"
    runtime.simulate_memory_shortage(true)
    expect send(device, request) == reply

    runtime.simulate_memory_shortage(false)
    sign_in(["eve/tablet"])
    expect send("eve/tablet", "GROUP more ann\nCALL bob").starts_with("OK | OK 3")
  })
}

// Room is kept for calls to end, so only a simulation takes it away.
test "calls that can't end for want of memory end once there's room" {
  with_grace(() => {
    sim.allow_panics(1_000)
    sign_in(["cat/phone", "dan/phone", "eve/phone"])
    expect send("cat/phone", "GROUP all dan eve ann bob\nCALL cat/all") == "OK | OK 2"
    runtime.simulate_memory_shortage(true)
    close("bob/phone")
    wait(40s)
    runtime.simulate_memory_shortage(false)
    wait(12s)
    expect heard("ann/phone") == "AWAY 1 | ENDED 1 disconnected"
    expect heard("cat/phone") == "FAILED 2 busy"
    expect heard("dan/phone") == "RING 2 cat cat/all | STOP 2 no_answer"
    expect missed("dan/phone") == "OK 1 | MISSED 1 cat cat/all"
  })
}

// Runs the built server on real sockets, with the widest call, the longest message, the most
// ringing, the most kept messages and the most calls coming back that it allows. Behavior, races
// and failures are tested in src/scenes/.
//
// This starts in an empty folder, with the program's path in PROGRAM and a free port in PORT.
import net
import ./client { Client, save_tokens, sign_in, with_server }

// With the 4 groups that hold them, these make the 250 names that a call may reach.
const members = List.filled_by(246, i => "p{i}")

// As many devices as a person may have, and as many callers as may be ringing them.
const device_names = List.filled_by(16, i => "d{i}")
const callers = List.filled_by(100, i => "c{i}")

fn one_more_name_is_too_wide(edit caller: Client) {
  caller.ask("GROUP wider ann/all", "OK")
  caller.ask("CALL ann/wider", "ERR too_wide")
}

fn all_answer_at_once(edit caller: Client, edit devices: List<Client>) {
  caller.ask("CALL ann/all", "OK 1")
  for edit device in devices { device.hear("RING 1 ann ann/all") }
  for device in devices { device.send("ANSWER 1") }

  var winners = List<Int>()
  for i in 0..devices.size {
    match devices[i].next_line() {
      "OK" => winners.push(i)
      "STOP 1 answered_elsewhere" => devices[i].hear("ERR gone")
      else => panic("a device neither won nor was told to stop")
    }
  }

  [winner] = winners else panic("{winners.size} devices won")
  devices[winner].hear("CONNECTED 1 ann phone")
  caller.hear("CONNECTED 1 p{winner} phone")

  message = "x".repeat((16 << 10) - "SAY 1 ".size)
  caller.ask("SAY 1 {message}", "OK")
  devices[winner].hear("MESSAGE 1 {message}")
  caller.ask("HANGUP 1", "OK")
  devices[winner].hear("ENDED 1 hung_up")
}

fn nobody_answers(edit caller: Client, edit devices: List<Client>) {
  caller.ask("CALL ann/all", "OK 2")
  caller.hear("FAILED 2 no_answer")
  for edit device in devices {
    device.hear("RING 2 ann ann/all")
    device.hear("STOP 2 no_answer")
    device.ask("MISSED", "OK 1")
    if not device.next_line().ends_with(" ann ann/all") { panic("the wrong call was missed") }
  }
}

fn widest_call(port: net.Port) {
  var clients = with_server(port, ring_seconds: 5, () => {
    var caller = sign_in(port, "ann"), devices = members.map(person => sign_in(port, person))
    _ = caller.make_team("ann", members)
    one_more_name_is_too_wide(edit caller)
    all_answer_at_once(edit caller, edit devices)
    nobody_answers(edit caller, edit devices)
    [caller]
  })

  clients[0].hear("BYE shutdown")
}

fn sign_in_every_device(port: net.Port) -> List<Client> {
  members.flat_map(person => device_names.map(device => sign_in(port, person, device)))
}

// This starts with the groups and the one missed call that `widest_call` has saved.
fn every_limit_at_once(port: net.Port) {
  _ = with_server(port, ring_seconds: 600, () => {
    var clients = sign_in_every_device(port)
    for i, person in callers {
      var caller = sign_in(port, person)
      caller.ask("CALL ann/all", "OK {i + 1}")
      clients.push(caller)
    }

    clients
  })

  _ = with_server(port, ring_seconds: 600, () => {
    var devices = members.map(person => sign_in(port, person))
    for edit device in devices { device.ask("MISSED", "OK {callers.size + 1}") }
    devices
  })
}

// Ann says this many messages of one byte, in batches that a socket has room for.
fn say_digits(edit ann: Client, count: Int) {
  for batch in List.filled_by(count, i => "SAY 1 {i % 10}").chunks(500) {
    ann.send(batch.join("\n"))
    for _ in batch { ann.hear("OK") }
  }
}

// The longest grace time doesn't hold up the shutdown, in which an end is away.
fn most_kept_messages(port: net.Port) {
  count = (64 << 10) / "MESSAGE 1 x\n".size
  var clients = with_server(port, ring_seconds: 600, grace_seconds: 600, work: () => {
    var ann = sign_in(port, "ann"), first = sign_in(port, "p0", "d0")
    ann.ask("CALL p0", "OK 1")
    first.hear("RING 1 ann p0")
    first.ask("ANSWER 1", "OK")
    ann.hear("CONNECTED 1 p0 d0")

    var devices = device_names.map(device => sign_in(port, "p0", device))
    ann.hear("AWAY 1")
    say_digits(edit ann, count)
    ann.ask("SAY 1 x", "ERR peer_behind")
    for at in 0..devices.size {
      devices[at].ask("TAKE 1 0", "OK 0")
      devices[at].hear("RESUMED 1 ann phone")
      for i in 0..count { devices[at].hear("MESSAGE 1 {i % 10}") }

      ann.hear("RESUMED 1 p0 d{at}")
      if at > 0 { devices[at - 1].hear("ENDED 1 moved") }
    }

    say_digits(edit ann, 1)
    devices[0].ask("TAKE 1 0", "ERR too_old")
    _ = sign_in(port, "p0", "d{devices.size - 1}")
    ann.hear("AWAY 1")
    [ann]
  })

  clients[0].hear("BYE shutdown")
}

// Two people with all of their devices are in a call, and 100 of the widest calls find them busy.
fn most_calls_coming_back(port: net.Port) {
  _ = with_server(port, ring_seconds: 600, () => {
    var devices =
      members[..2].flat_map(person => device_names.map(name => sign_in(port, person, name)))
    var others = members[2..].map(person => sign_in(port, person))
    devices[0].ask("CALL p1", "OK 1")
    for edit device in devices[16..] { device.hear("RING 1 p0 p1") }

    devices[16].ask("ANSWER 1", "OK")
    devices[16].hear("CONNECTED 1 p0 d0")
    devices[0].hear("CONNECTED 1 p1 d0")
    for edit device in devices[17..] { device.hear("STOP 1 answered_elsewhere") }

    for i, person in callers {
      var caller = sign_in(port, person)
      caller.ask("CALL ann/all", "OK {i + 2}")
      others.push(caller)
    }

    devices[0].ask("HANGUP 1", "OK")
    devices[16].hear("ENDED 1 hung_up")
    for edit device in devices {
      for i, person in callers { device.hear("RING {i + 2} {person} ann/all") }
    }

    others
  })
}

fn main() {
  port = client.free_port()
  save_tokens(members + callers + ["ann"])
  widest_call(port)
  every_limit_at_once(port)
  most_kept_messages(port)
  most_calls_coming_back(port)
}

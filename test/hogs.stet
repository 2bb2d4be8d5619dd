// Uses up the built server's memory in each of the ways that requests can, at the smallest limit.
// Whatever has taken it, each request gets its reply or `down`, and bystanders' calls end as usual.
// To try just some of the ways, name them as arguments.
import io
import net
import tasks
import ./client { Client, check_on_time, connect, save_tokens, sign_in, with_server }

// Long names take the most memory. With the bystanders, 120 connections are nearly all that fit.
const hogs = List.filled_by(120, i => "h{i}".pad_end(32, 'x'))
const offline = List.filled_by(240, i => "o{i}".pad_end(32, 'x'))

type Way =
  | groups
  | messages
  | unread_listings
  | unread_rings
  | calls_that_end_together
  | calls_that_ring_many_devices

// Saves 100 groups, each as large as a group can be, for as long as there's room.
fn save_groups(edit phone: Client, owner: Str) {
  first = "g".repeat(32)
  if not phone.offer("GROUP {first} {owner}") { return }

  members = List.filled(100, "{owner}/{first}").join(" ")
  for i in 1..100 {
    if not phone.offer("GROUP g{i} {members}") { return }
  }
}

// Says as many messages as an end keeps, and returns false once there's no room.
fn say_digits(edit speaker: Client, edit listener: Client, call: Int) -> Bool {
  batch = List.filled(500, "SAY {call} x")
  for _ in 0..11 {
    speaker.send(batch.join("\n"))
    accepted = batch.count(_ => speaker.was_accepted())
    for _ in 0..accepted { listener.hear("MESSAGE {call} x") }
    if accepted < batch.size { return false }
  }

  true
}

fn fill_with_messages(port: net.Port) -> List<Client> {
  var pairs = List.filled_by(60, i => connect(port, hogs[2 * i], hogs[2 * i + 1], i + 3))
  for i, edit pair in pairs {
    has_room =
      say_digits(edit pair.0, edit pair.1, i + 3) and say_digits(edit pair.1, edit pair.0, i + 3)
    if not has_room { break }
  }

  var phones = List<Client>()
  for pair in take pairs { phones.append([take pair.0, take pair.1]) }
  phones
}

fn leave_listings_unread(port: net.Port) -> List<Client> {
  var devices = List.filled_by(112, i => sign_in(port, hogs[i / 16], "d{i % 16}"))
  for i in 0..7 { save_groups(edit devices[16 * i], hogs[i]) }
  for device in devices { device.send(List.filled(20, "GROUPS").join("\n")) }

  _ = tasks.sleep(1s)
  for edit device in devices { _ = device.was_accepted() }
  devices
}

// Calls and hangs up on people who never read, until there's no room or they've been cut off.
fn leave_rings_unread(port: net.Port) -> List<Client> {
  var devices = List.filled_by(112, i => sign_in(port, hogs[i / 16], "d{i % 16}"))
  team = devices[0].make_team(hogs[0], hogs[..7])
  for person in hogs[7..] {
    var caller = sign_in(port, person)
    for _ in 0..120 {
      caller.send("CALL {team}")
      reply = caller.next_reply()
      if reply == "ERR down" { return devices }

      caller.send("HANGUP {reply.strip_prefix("OK ") else panic("a CALL got {reply}")}")
      if caller.next_reply() == "ERR gone" { return devices }
    }
  }

  devices
}

// One device is all that up to 100 of the widest calls are ringing, and memory fills before it
// drops.
fn end_calls_together(port: net.Port) -> List<Client> {
  var callers = hogs[..100].map(person => sign_in(port, person)), last = [sign_in(port, hogs[100])]
  team = callers[0].make_team(hogs[0], offline + [hogs[100]])
  placed = List.filled_by(callers.size, i => callers[i].offer("CALL {team}"))
  if placed.count(was_placed => was_placed) < 80 { panic("too few calls were placed") }
  for i in 1..50 { save_groups(edit callers[i], hogs[i]) }

  _ = take last
  for i, edit caller in callers {
    if placed[i] and not caller.next_line().ends_with(" offline") { panic("a call didn't fail") }
  }

  callers
}

// A call remembers each device that it has rung, and a person gets a new one with each sign-in.
fn ring_many_devices(port: net.Port) -> List<Client> {
  var phones = hogs.map(person => sign_in(port, person))
  team = phones[0].make_team(hogs[0], hogs[50..])
  for edit caller in phones[..50] { _ = caller.offer("CALL {team}") }
  for i in 1..50 { save_groups(edit phones[i], hogs[i]) }
  for _ in 1..120 {
    for person in hogs[50..] {
      if client.try_sign_in(port, person, "laptop") is none { return phones }
    }
  }

  phones
}

// Returns the connections that hold the memory.
fn use_up_memory(port: net.Port, way: Way) -> List<Client> {
  match way {
    :groups => tasks.map(hogs, person => {
      var phone = sign_in(port, person)
      save_groups(edit phone, person)
      phone
    })
    :messages => fill_with_messages(port)
    :unread_listings => leave_listings_unread(port)
    :unread_rings => leave_rings_unread(port)
    :calls_that_end_together => end_calls_together(port)
    :calls_that_ring_many_devices => ring_many_devices(port)
  }
}

fn check_bystanders(port: net.Port, way: Way) {
  _ = with_server(port, ring_seconds: 600, grace_seconds: 1, memory: "64M", work: () => {
    var pair = connect(port, "ann", "bob", 1)
    var cat = sign_in(port, "cat")
    var dan = sign_in(port, "dan")
    cat.ask("CALL dan", "OK 2")
    var holders = use_up_memory(port, way)

    start = Clock.monotonic()
    var ann = take pair.0
    _ = take pair.1
    ann.hear("AWAY 1")
    ann.hear("ENDED 1 disconnected")
    check_on_time(start, 1)
    ann.ask("CURRENT", "ERR gone")
    holders.append([cat, dan])
    holders
  })

  _ = with_server(port, ring_seconds: 600, memory: "64M", work: () => {
    var dan = sign_in(port, "dan")
    if dan.missed_count() != 1 { panic("the shutdown lost a missed call") }
    [dan]
  })
}

fn main() {
  port = client.free_port()
  save_tokens(hogs + offline + ["ann", "bob", "cat", "dan"])
  names = Env.args().map(arg => "{arg}")
  for way in Way.all.filter(way => names.is_empty() or names.has(way.name)) {
    Log.line("using up memory with {way.name}")
    check_bystanders(port, way)
    io.remove_tree("data")
  }
}

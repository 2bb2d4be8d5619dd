// Examples for the switchboard, mostly at its limits. src/trial.tests compares it with the model.
import ./names { name }

pub fn empty_world() -> World {
  World { time: MonotonicTime.distant_past(), date: Moment.epoch(), saved: Frozen.of(State()) }
}

pub fn save(edit world: World, person: Str, line: Str) {
  :save(change) = protocol.parse_request(line) else panic("{line} saves nothing")
  world.saved.edit_value(saved => saved.apply(name(person), change, _ => true))
}

fn Switchboard.phone(self, person: Str) -> Device { @people.devices(name(person))[0] }

fn call_to(word: Str) -> Action { :call(Target.parse(word) else panic("{word} isn't a name")) }

test "someone who has 100 calls ringing is busy" {
  world = empty_world()
  callers = List.filled_by(101, i => name("p{i}"))
  var board = Switchboard(callers + [name("bob")], 30s, world.saved)
  phone = board.sign_in(world, "bob", "phone")
  for caller in callers {
    _ = board.act(world, board.sign_in(world, caller, "phone"), :call(:person("bob")))
  }

  notices = board.take_notices()
  expect notices.count(notice => notice.to == phone.id) == 100
  expect notices.last()?.event == :failed(CallId(101), :busy)
}

test "someone who comes free is rung by the oldest 100 calls, and stays busy to the rest" {
  var world = empty_world()
  callers = List.filled_by(102, i => name("p{i}"))
  var board =
    Switchboard(callers + [name("bob"), name("cat"), name("dan"), name("eve")], 30s, world.saved)
  for person in ["bob", "cat", "dan", "eve"] { _ = board.sign_in(world, name(person), "phone") }

  bob = board.phone("bob")
  _ = board.act(world, board.phone("dan"), call_to("bob"))
  _ = board.act(world, bob, :answer(CallId(1)))

  // Cat and Eve keep the calls ringing.
  for i, caller in callers {
    save(edit world, caller, "GROUP desk bob {if i % 2 == 0 { "cat" } else { "eve" }}")
    _ = board.act(world, board.sign_in(world, caller, "phone"), call_to("{caller}/desk"))
  }

  _ = board.take_notices()
  expect board.act(world, bob, :hang_up(CallId(1))) == :done
  expect board.take_notices()
      .filter(notice => notice.to == bob.id)
      .map(notice => "{notice.event.line()}")
    == List.filled_by(100, i => "RING {i + 2} p{i} p{i}/desk\n")

  // That makes room, but only the end of a connected call brings one back.
  expect board.act(world, bob, :decline(CallId(2))) == :done
  expect board.take_notices().map(notice => notice.event) == [:stop(CallId(2), :gave_up(:declined))]
  expect board.act(world, bob, :answer(CallId(3))) == :done
  _ = board.take_notices()

  // The calls that have rung his phone take none of the places.
  expect board.act(world, bob, :hang_up(CallId(3))) == :done
  expect board.people.incoming("bob") == [CallId(102), CallId(103)]
}

test "no call is placed while too many missed calls are waiting for the disk" {
  world = empty_world()
  var board = Switchboard([name("ann"), name("bob")], 30s, world.saved)
  phone = board.sign_in(world, "ann", "phone")
  call = MissedCall { at: world.date, caller: "ann", dialed: :person("bob") }
  for _ in 1..missed.max_unsaved { _ = board.unsaved.add("bob", call) }

  expect board.act(world, phone, :call(:person("bob"))) == :placed(CallId(1))
  expect board.act(world, phone, :call(:person("bob"))) fails :down
  board.unsaved.forget_through(1)
  expect board.act(world, phone, :call(:person("bob"))) == :placed(CallId(2))
}

test "with no room for a call, one is refused unless it joins a call that it crosses" {
  var world = empty_world()
  var board = Switchboard([name("ann"), name("bob"), name("cat")], 30s, world.saved)
  for person in ["ann", "bob", "cat"] { _ = board.sign_in(world, name(person), "phone") }

  expect board.act(world, board.phone("ann"), call_to("bob")) == :placed(CallId(1))
  world.has_room_for_call = false
  expect board.act(world, board.phone("cat"), call_to("bob")) fails :down
  expect board.act(world, board.phone("bob"), call_to("ann")) == :placed(CallId(1))
}

test "a device that has been replaced can't place a call, and signing it out again ends none" {
  world = empty_world()
  var board = Switchboard([name("ann"), name("bob")], 30s, world.saved)
  _ = board.sign_in(world, "bob", "phone")
  replaced = board.sign_in(world, "ann", "phone")
  phone = board.sign_in(world, "ann", "phone")
  expect board.act(world, replaced, :call(:person("bob"))) fails :gone
  expect board.act(world, phone, :call(:person("bob"))) == :placed(CallId(1))

  _ = board.take_notices()
  board.sign_out(world, replaced)
  expect board.take_notices() == []
}

// ## The limit of 250 names

pub const crowd = List.filled_by(300, i => "p{i}")
const everyone: List<Text> = crowd + ["ann", "bob", "cat"]

// Everyone has a phone. `ann/crowd` leads to three groups of 100, and to Cat.
fn crowded_board(edit world: World) -> Switchboard {
  for i in 0..3 {
    save(edit world, "ann", "GROUP g{i} {crowd[i * 100..][..100].join(" ")}")
  }

  save(edit world, "ann", "GROUP crowd ann/g0 ann/g1 ann/g2 cat")

  var board = Switchboard(everyone.map(person => name(person)), 30s, world.saved)
  for person in everyone { _ = board.sign_in(world, name(person), "phone") }
  board
}

// Returns who has been sent this line since the notices were last taken, in order.
fn Switchboard.who_heard(self, line: Str) -> List<Text> {
  told =
    @ringer.notices.filter(notice => notice.event.line() == "{line}\n").map(notice => notice.to)
  owners = Map.of(everyone, person => (@phone(person).id, person))
  told.map(device => owners[device])
}

test "a later rule that takes a call to its limit rings the nearest names, and the call still ends" {
  var world = empty_world()
  var board = crowded_board(edit world)
  save(edit world, "bob", "FORWARD declined ann/crowd")
  save(edit world, "cat", "FORWARD no_answer p299")
  expect board.act(world, board.phone("ann"), :call(:person("bob"))) == :placed(CallId(1))
  _ = board.take_notices()

  // Bob and the four groups leave room for 245 people, and Cat is the nearest though named last.
  expect board.act(world, board.phone("bob"), :decline(CallId(1))) == :done
  nearest = ["cat"] + crowd[..244]
  expect board.who_heard("RING 1 ann bob") == nearest
  expect board.act(world, board.phone("p244"), :answer(CallId(1))) fails :gone
  _ = board.take_notices()

  // There's no room left for Cat's rule.
  world.time += 30s
  board.expire(world, board.take_due(world.time) else panic("Bob's time is up"))
  expect board.who_heard("STOP 1 no_answer") == nearest and board.who_heard("RING 1 ann bob") == []
  expect board.who_heard("FAILED 1 declined") == ["ann"]
  expect board.unsaved.oldest(300).map(entry => "{entry.person}") == nearest
}

test "a call that's too wide at the start rings nobody, and isn't missed" {
  var world = empty_world()
  var board = crowded_board(edit world)
  expect board.act(world, board.phone("ann"), call_to("ann/crowd")) fails :too_wide
  expect board.take_notices() == [] and board.unsaved.is_empty()
  expect board.act(world, board.phone("ann"), :call(:person("cat"))) == :placed(CallId(1))
}

test "a rule that's too wide at the start rings the nearest names" {
  var world = empty_world()
  var board = crowded_board(edit world)
  save(edit world, "bob", "FORWARD always ann/crowd")
  expect board.act(world, board.phone("ann"), :call(:person("bob"))) == :placed(CallId(1))
  expect board.who_heard("RING 1 ann bob") == ["cat"] + crowd[..244]
}

test "two people who call each other end up in one call, even if the second call is too wide" {
  dialed = each("ann", "bob/wide")
  var world = empty_world()
  var board = crowded_board(edit world)
  save(edit world, "bob", "GROUP wide ann/crowd ann")

  // Ann is busy with her own call, so Bob's follows this rule.
  save(edit world, "ann", "FORWARD busy ann/crowd")
  expect board.act(world, board.phone("ann"), :call(:person("bob"))) == :placed(CallId(1))
  expect board.act(world, board.phone("bob"), call_to(dialed)) == :placed(CallId(1))
  expect board.who_heard("CONNECTED 1 bob phone") == ["ann"]
  expect board.who_heard("CONNECTED 1 ann phone") == ["bob"]
}

test "a call that's too wide joins one whose caller is among its nearest 250 names, even by a rule" {
  (first, joins) = each(("p242", true), ("p243", false), ("ann", true))
  var world = empty_world()
  var board = crowded_board(edit world)
  save(edit world, "cat", "FORWARD always ann")
  save(edit world, "bob", "GROUP wide ann/crowd cat")
  expect board.act(world, board.phone(first), :call(:person("bob"))) == :placed(CallId(1))
  if joins {
    expect board.act(world, board.phone("bob"), call_to("bob/wide")) == :placed(CallId(1))
  } else {
    expect board.act(world, board.phone("bob"), call_to("bob/wide")) fails :too_wide
  }
}

test "groups that have been removed don't make a call too wide" {
  var world = empty_world()
  var board = crowded_board(edit world)
  for i, names in crowd.chunks(75).list() {
    for group in names { save(edit world, "cat", "GROUP {group} cat") }

    save(edit world, "cat", "GROUP g{i} {names.map(group => "cat/{group}").join(" ")}")
    for group in names { save(edit world, "cat", "UNGROUP {group}") }
  }

  save(edit world, "cat", "GROUP all bob cat/g0 cat/g1 cat/g2 cat/g3")
  dialed = Target.parse("cat/all") else panic("that's a group")
  expect board.act(world, board.phone("ann"), :call(dialed)) == :placed(CallId(1))
  expect board.who_heard("RING 1 ann cat/all") == ["bob"]
}

// ## Private fields that src/trial.tests reads

pub fn people_of(board: Switchboard) -> read Roster { board.people }

pub fn ringer_of(board: Switchboard) -> read Ringer { board.ringer }

pub fn busy_index_of(board: Switchboard) -> read BusyIndex { board.busy }

pub fn attempt_count(board: Switchboard) -> Int { board.attempts.size() }

pub fn inbox_owners(board: Switchboard) -> List<Name> { board.inboxes.keys() }

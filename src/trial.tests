// Compares the switchboard with the plain model in src/model.tests, on random runs.
import random
import ./missed
import ./model { Model, Phone }
import ./names { CallId, Device, DeviceId, Name, name }
import ./protocol { Action }
import ./ringer { Notice }
import ./switchboard {
  Switchboard, World, attempt_count, busy_index_of, crowd, empty_world, inbox_owners, people_of,
  ringer_of, save,
}

const people: List<Text> = ["ann", "bob", "cat", "dan", "eve"]
const conditions: List<Text> = ["always", "offline", "no_answer", "busy", "declined"]

// The real switchboard and the model, which are given the same steps.
type Trial {
  rng: random.Rng,
  board: Switchboard,
  world: World,
  targets: List<Text> = people + ["ann/team", "bob/team"],
  model: Model,
  devices: List<Device> = [],
  history: List<Notice> = [],
  declined: Set<(CallId, Name)> = Set(),
}

// The grace time is none, or shorter than a ring, or as long, or longer.
fn Trial.new(seed: u64, names: [Text]) -> Trial {
  world = empty_world()
  var rng = random.new(seed), model = Model()
  model.grace_seconds = 15 * rng.below(4)
  grace_time = Duration.from_seconds(model.grace_seconds)
  board = Switchboard(names.map(person => name(person)), 30s, world.saved, grace_time)
  Trial { rng, board, world, model }
}

fn as_phone(device: Device) -> Phone {
  Phone { id: Int(device.id), person: device.person, name: device.name }
}

fn Trial.pick(edit self, words: [Text]) -> Text { words[@rng.below(words.size)] }

fn Trial.sign_in(edit self, one_of: [Text] = people) {
  owner = name(@pick(one_of))
  kind = name(@pick(["phone", "laptop"]))
  device = @board.sign_in(@world, owner, kind)
  @devices.retain(other => (other.person, other.name) != (device.person, device.name))
  @devices.push(device)
  @model.sign_in(as_phone(device))
}

fn Trial.sign_out(edit self, device: Device) {
  @devices.retain(other => other != device)
  @board.sign_out(@world, device)
  @model.sign_out(as_phone(device))
}

fn Trial.wait(edit self) {
  @world.time += 15s
  while @board.take_due(@world.time) is some(deadline) { @board.expire(@world, deadline) }

  @model.wait(15)
}

fn Trial.begin_shutdown(edit self) {
  @world.is_stopping = true
  @model.is_stopping = true
}

// Returns whether the request was accepted.
fn Trial.save(edit self, person: Str, line: Str) -> Bool {
  save(edit @world, person, line) catch _ { return false }
  true
}

fn Trial.set_group(edit self, owner: Str, group: Str, members: [Text]) {
  if @save(owner, "GROUP {group} {members.join(" ")}") {
    @model.groups["{owner}/{group}"] = members
  }
}

fn Trial.change_routes(edit self) {
  person = @pick(people)
  owner = @pick(["ann", "bob"])
  condition = @pick(conditions)
  members = List.filled_by(1 + @rng.below(4), _ => @pick(@targets))
  match @rng.below(10) {
    0..=2 => if @save(person, "FORWARD {condition} {members[0]}") {
      @model.rules[(person, condition)] = members[0]
    }
    3..=5 => if @save(person, "UNFORWARD {condition}") {
      @model.rules.swap_remove((person, condition))
    }
    6 => if @save(owner, "UNGROUP team") { @model.groups.swap_remove("{owner}/team") }
    else => @set_group(owner, "team", members)
  }
}

fn Trial.request(edit self, device: Device, line: Str) -> Text {
  :action(action) = protocol.parse_request(line) else panic("{line} isn't an action")
  reply = @board.act(@world, device, action) catch refusal { return "ERR {refusal.name}" }
  @check_declined(device, action)
  reply.line().trim_end()
}

// Checks, without the model, that a declined call connects only someone who dials its caller.
fn Trial.check_declined(edit self, device: Device, action: Action) {
  if action is :decline(call) { @declined.add((call, device.person)) }
  for Notice { to, event } in ringer_of(@board).notices {
    if to == device.id
        and event is :connected(call, peer)
        and @declined.has((call, device.person)) {
      expect action == :call(:person(peer.person))
    }
  }
}

// A count may be too high by one, or too old.
fn Trial.take_end(edit self, device: Device, id: Int) {
  phone = as_phone(device)
  if @rng.below(3) == 0 {
    expect @request(device, "TAKE {id}") == @model.take_end(phone, id, none)
  } else {
    count = max(@model.lines_to(id, device.person).size + 1 - @rng.below(12), 0)
    expect @request(device, "TAKE {id} {count}") == @model.take_end(phone, id, count)
  }
}

fn Trial.step(edit self) {
  if @rng.below(10) >= @devices.size { return @sign_in() }

  device = @devices[@rng.below(@devices.size)]
  phone = as_phone(device)

  // Most requests are about a call that the person has to do with, but some are stale or meddling.
  call = @rng.choice(people_of(@board).incoming(device.person))
    else people_of(@board).seat(device.person)?.call
  id = if call is some(own) and @rng.below(5) > 0 {
    Int(own)
  } else {
    max(ringer_of(@board).call_count - @rng.below(3), 0)
  }

  match @rng.below(23) {
    0..=5 => {
      dialed = @pick(@targets)
      expect @request(device, "CALL {dialed}") == @model.call(phone, dialed)
    }
    6 | 7 => expect @request(device, "ANSWER {id}") == @model.answer(phone, id)
    8 | 9 => expect @request(device, "DECLINE {id}") == @model.decline(phone, id)
    10..=12 => expect @request(device, "HANGUP {id}") == @model.hang_up(phone, id)
    13 => expect @request(device, "SAY {id} hi") == @model.say(phone, id, "hi")
    14 => @sign_out(device)
    15 | 16 => @wait()
    17 => expect @request(device, "CURRENT") == @model.current(phone)
    18 | 19 => @take_end(device, id)
    else => @change_routes()
  }
}

fn Trial.compare(edit self) {
  notices = @board.take_notices()
  told = notices.map(notice => (Int(notice.to), "{notice.event.line().trim_end()}"))

  // The sort is stable, so this compares the order in which each device hears its lines.
  expect told.sorted_by(line => line.0) == replace(edit @model.told, []).sorted_by(line => line.0)
  @history.extend(notices)

  entries = @board.unsaved.oldest(missed.max_unsaved)
  listed = entries.map(entry => "{entry.person} {entry.call.caller} {entry.call.dialed.word()}")
  expect listed.sorted() == replace(edit @model.missed, []).sorted()
  @board.unsaved.forget_through(Int.max_value())

  for person in people {
    found = busy_index_of(@board).calls(name(person)).map(call => Int(call))
    expect found.sorted() == @model.calls_finding_busy(person)
  }
}

fn Trial.run(edit self, step_count: Int) {
  for _ in 0..step_count {
    @step()
    @compare()
  }
}

// Checks rules 1 to 3 against what the devices were told, without the model.
fn check_ringing(history: [Notice]) {
  var is_ringing = Map<(CallId, DeviceId), Bool>(), connected = Map<CallId, Int>()
  for Notice { to, event } in history {
    match event {
      :ring(call, _, _) => {
        expect not is_ringing.has((call, to)) and not connected.has(call)
        is_ringing[(call, to)] = true
      }
      :stop(call, _) => {
        expect is_ringing.get((call, to)) == true
        is_ringing[(call, to)] = false
      }
      :connected(call, _) => {
        connected.increment(call)
        is_ringing[(call, to)] = false
      }
      else => {}
    }
  }

  expect connected.all((_, ends) => ends == 2) and not is_ringing.values().has(true)
}

// Lets the ringing run out, and checks that nothing is left of it.
fn Trial.ring_out(edit self) {
  // That's long enough for a call to ring each of the other people in turn.
  for _ in 0..2 * (people.size - 1) {
    @wait()
    @compare()
  }

  check_ringing(@history)
  expect attempt_count(@board) == 0 and ringer_of(@board).races.is_empty()
  expect @board.next_deadline() is none and @board.promised_memory() == 0
  expect people.all(person => busy_index_of(@board).calls(name(person)).is_empty())
  expect inbox_owners(@board).all(person => people_of(@board).seat(person) is not none)
}

test "the switchboard agrees with a plain model, and leaves nothing ringing" (seed: u64) {
  var trial = Trial(seed, people)
  trial.run(300)
  if trial.rng.below(2) == 0 {
    trial.begin_shutdown()
    trial.run(30)
  }

  trial.ring_out()
}

// `cat/crowd` takes nearly all of a call's places, so the limit falls among the other names. Two
// of its people are near, and their rules compete for places with the rest of it.
test "the switchboard agrees with the model on calls that are near the limit" (seed: u64) {
  var trial = Trial(seed, people + crowd)
  last = crowd[200..242 + trial.rng.below(4)] + [trial.pick(people)]
  trial.set_group("cat", "a", crowd[..100])
  trial.set_group("cat", "b", crowd[100..200])
  trial.set_group("cat", "c", last)
  trial.set_group("cat", "crowd", [
    trial.pick(people),
    trial.pick(people),
    "cat/a",
    "cat/b",
    "cat/c",
  ])
  trial.targets.extend(["cat/crowd", "cat/crowd", "cat/crowd"])
  for _ in 0..30 { trial.change_routes() }

  trial.run(100)
}

// ## Random help desks

// Most calls are to a team, and are soon answered and ended, so people often come free while
// another call is ringing.
fn Trial.staff_desk(edit self) {
  if @rng.below(9) >= @devices.size { return @sign_in() }

  device = @devices[@rng.below(@devices.size)]
  phone = as_phone(device)
  if @rng.below(4) == 0 { return @step() }

  if people_of(@board).seat(device.person) is some(seat) {
    id = Int(seat.call)
    if seat.peer is none { return }
    match @rng.below(4) {
      0 => expect @request(device, "HANGUP {id}") == @model.hang_up(phone, id)
      1 => @sign_out(device)
      else => @sign_in([device.person])
    }
  } else if @rng.choice(people_of(@board).incoming(device.person)) is some(call)
      and @rng.below(2) == 0 {
    expect @request(device, "ANSWER {Int(call)}") == @model.answer(phone, Int(call))
  } else {
    dialed = @pick(["ann/team", "bob/team", @pick(people)])
    expect @request(device, "CALL {dialed}") == @model.call(phone, dialed)
  }
}

test "the switchboard agrees with the model when people often come free" (seed: u64) {
  var trial = Trial(seed, people)
  trial.set_group("ann", "team", people)
  trial.set_group("bob", "team", people.reversed()[..3])
  for _ in 0..300 {
    trial.staff_desk()
    trial.compare()
  }

  trial.ring_out()
}

test "the switchboard agrees with the model when people decline a call and place their own" (
  seed: u64,
) {
  var trial = Trial(seed, people)
  trial.set_group("ann", "team", people)
  for _ in 0..10 { trial.change_routes() }

  for _ in 0..200 {
    if trial.rng.choice(trial.devices) is some(device)
        and trial.rng.choice(people_of(trial.board).incoming(device.person)) is some(call) {
      (phone, dialed) = (as_phone(device), trial.pick(trial.targets))
      expect trial.request(device, "DECLINE {Int(call)}") == trial.model.decline(phone, Int(call))
      expect trial.request(device, "CALL {dialed}") == trial.model.call(phone, dialed)
    } else {
      trial.step()
    }

    trial.compare()
  }

  trial.ring_out()
}

// ## Random conversations

// Ann and Bob mostly talk, drop and take their ends. Many messages are long, so that the oldest are
// soon pushed out.
fn Trial.converse(edit self) {
  if @rng.below(6) >= @devices.size { return @sign_in(["ann", "bob"]) }

  device = @devices[@rng.below(@devices.size)]
  phone = as_phone(device)
  id = ringer_of(@board).call_count
  if people_of(@board).seat(device.person) is none {
    dialed = if device.person == "ann" { "bob" } else { "ann" }
    expect @request(device, "CALL {dialed}") == @model.call(phone, dialed)
    return
  }

  match @rng.below(20) {
    0..=5 => {
      size = [0, 9_000, 16_372, 16_373][@rng.below(4)]  // Four of the longest make just 64 KiB.
      for _ in 0..=@rng.below(5) {
        text = "{@rng.below(1_000)}".pad_end(size, 'x')
        expect @request(device, "SAY {id} {text}") == @model.say(phone, id, text)
      }
    }
    6..=14 => @take_end(device, id)
    15 => expect @request(device, "CURRENT") == @model.current(phone)
    16..=18 => @sign_out(device)
    else => @wait()
  }
}

test "the switchboard agrees with the model on calls that drop and move, and leaves nobody busy" (
  seed: u64,
) {
  var trial = Trial(seed, people)
  for _ in 0..80 {
    trial.converse()
    trial.compare()
  }

  for device in copy trial.devices { trial.sign_out(device) }
  for _ in 0..trial.model.grace_seconds / 15 { trial.wait() }

  trial.compare()
  expect people.all(person => people_of(trial.board).seat(name(person)) is none)
  expect inbox_owners(trial.board).is_empty()
}

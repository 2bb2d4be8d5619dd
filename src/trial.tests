// Compares the switchboard with the plain model in src/model.tests, on random runs.
import random
import ./missed
import ./model { Model, Phone }
import ./names { CallId, Device, DeviceId, Name, name }
import ./protocol { Action, Refusal }
import ./ringer { Notice }
import ./switchboard {
  Switchboard, World, attempt_count, busy_index_of, crowd, empty_world, inbox_owners, people_of,
  ringer_of, save,
}

const people: List<Text> = ["ann", "bob", "cat", "dan", "eve"]
const conditions: List<Text> = ["always", "offline", "no_answer", "busy", "declined"]

// The real switchboard and the model, which are given the same steps.
type Trial {
  rng: random.Rng,
  board: Switchboard,
  world: World,
  targets: List<Text> = people + ["ann/team", "bob/team"],
  model: Model,
  devices: List<Device> = [],
  history: List<Notice> = [],
  declined: Set<(CallId, Name)> = Set(),
}

// The grace time is none, or shorter than a ring, or as long, or longer.
fn Trial.new(seed: u64, names: [Text]) -> Trial {
  world = empty_world()
  var rng = random.new(seed), model = Model()
  model.grace_seconds = 15 * rng.below(4)
  grace_time = Duration.from_seconds(model.grace_seconds)
  board = Switchboard(names.map(person => name(person)), 30s, world.saved, grace_time)
  Trial { rng, board, world, model }
}

fn as_phone(device: Device) -> Phone {
  Phone { id: Int(device.id), person: device.person, name: device.name }
}

fn Trial.pick(edit self, words: [Text]) -> Text { words[@rng.below(words.size)] }

// ## What's done to both

fn Trial.sign_in(edit self, one_of: [Text] = people) {
  owner = name(@pick(one_of))
  kind = name(@pick(["phone", "laptop"]))
  device = @board.sign_in(@world, owner, kind)
  @devices.retain(other => (other.person, other.name) != (device.person, device.name))
  @devices.push(device)
  @model.sign_in(as_phone(device))
}

fn Trial.sign_out(edit self, device: Device) {
  @devices.retain(other => other != device)
  @board.sign_out(@world, device)
  @model.sign_out(as_phone(device))
}

fn Trial.wait(edit self) {
  @world.time += 15s
  while @board.take_due(@world.time) is some(deadline) { @board.expire(@world, deadline) }

  @model.wait(15)
}

fn Trial.begin_shutdown(edit self) {
  @world.is_stopping = true
  @model.is_stopping = true
}

// Returns whether the request was accepted.
fn Trial.save(edit self, person: Str, line: Str) -> Bool {
  save(edit @world, person, line) catch _ { return false }
  true
}

fn Trial.set_group(edit self, owner: Str, group: Str, members: [Text]) {
  if @save(owner, "GROUP {group} {members.join(" ")}") {
    @model.groups["{owner}/{group}"] = members
  }
}

// Sends a request to the switchboard and to the model, which have to give the same reply.
fn Trial.request(edit self, device: Device, line: Str) {
  expect @ask_board(device, line) == @ask_model(as_phone(device), line)
}

fn Trial.ask_board(edit self, device: Device, line: Str) -> Text {
  :action(action) = protocol.parse_request(line) else panic("{line} isn't an action")
  reply = @board.act(@world, device, action) catch refusal { return "ERR {refusal.name}" }
  @check_declined(device, action)
  reply.line().trim_end()
}

// The model doesn't share the server's parser.
fn Trial.ask_model(edit self, phone: Phone, line: Str) -> Text {
  words = line.words().list()
  match words {
    ["CALL", dialed] => @model.call(phone, dialed)
    ["ANSWER", id] => @model.answer(phone, number(id))
    ["DECLINE", id] => @model.decline(phone, number(id))
    ["HANGUP", id] => @model.hang_up(phone, number(id))
    ["SAY", id, text] => @model.say(phone, number(id), text)
    ["TAKE", id] => @model.take_end(phone, number(id), none)
    ["TAKE", id, count] => @model.take_end(phone, number(id), number(count))
    ["CURRENT"] => @model.current(phone)
    else => panic("the model can't be sent {line}")
  }
}

fn number(word: Str) -> Int { word.to_int() else panic("{word} isn't a number") }

// ## Checks

fn Trial.run(edit self, step_count: Int, step: fn(edit Trial) fails Refusal) {
  for _ in 0..step_count {
    step(edit self)
    @compare()
  }
}

fn Trial.compare(edit self) {
  notices = @board.take_notices()
  told = notices.map(notice => (Int(notice.to), "{notice.event.line().trim_end()}"))

  // The sort is stable, so this compares the order in which each device hears its lines.
  expect told.sorted_by(line => line.0) == replace(edit @model.told, []).sorted_by(line => line.0)
  @history.extend(notices)

  entries = @board.unsaved.oldest(missed.max_unsaved)
  listed = entries.map(entry => "{entry.person} {entry.call.caller} {entry.call.dialed.word()}")
  expect listed.sorted() == replace(edit @model.missed, []).sorted()
  @board.unsaved.forget_through(Int.max_value())

  for person in people {
    found = busy_index_of(@board).calls(name(person)).map(call => Int(call))
    expect found.sorted() == @model.calls_finding_busy(person)
  }
}

// Checks, without the model, that a declined call connects only someone who dials its caller.
fn Trial.check_declined(edit self, device: Device, action: Action) {
  if action is :decline(call) { @declined.add((call, device.person)) }
  for Notice { to, event } in ringer_of(@board).notices {
    if to == device.id
        and event is :connected(call, peer)
        and @declined.has((call, device.person)) {
      expect action == :call(:person(peer.person))
    }
  }
}

// Checks NOTES.md's rules 1 to 3 against what the devices were told, without the model.
fn check_ringing(history: [Notice]) {
  var is_ringing = Map<(CallId, DeviceId), Bool>(), connected = Map<CallId, Int>()
  for Notice { to, event } in history {
    match event {
      :ring(call, _, _) => {
        expect not is_ringing.has((call, to)) and not connected.has(call)
        is_ringing[(call, to)] = true
      }
      :stop(call, _) => {
        expect is_ringing.get((call, to)) == true
        is_ringing[(call, to)] = false
      }
      :connected(call, _) => {
        connected.increment(call)
        is_ringing[(call, to)] = false
      }
      else => {}
    }
  }

  expect connected.all((_, ends) => ends == 2) and not is_ringing.values().has(true)
}

// Lets the ringing run out, and checks that nothing is left of it.
fn Trial.ring_out(edit self) {
  // That's long enough for a call to ring each of the other people in turn.
  for _ in 0..2 * (people.size - 1) {
    @wait()
    @compare()
  }

  check_ringing(@history)
  expect attempt_count(@board) == 0 and ringer_of(@board).races.is_empty()
  expect @board.next_deadline() is none and @board.load().promised_size() == 0
  expect people.all(person => busy_index_of(@board).calls(name(person)).is_empty())
  expect inbox_owners(@board).all(person => people_of(@board).seat(person) is not none)
}

// ## Ways of stepping

// Returns a device that's signed in, or else signs one in. That's likelier the fewer there are, and
// never happens once there are `enough`.
fn Trial.pick_device(edit self, enough: Int, one_of: [Text] = people) -> Device? {
  if @rng.below(enough) < @devices.size { return @devices[@rng.below(@devices.size)] }

  @sign_in(one_of)
  none
}

fn Trial.pick_incoming(edit self, device: Device) -> CallId? {
  @rng.choice(people_of(@board).incoming(device.person))
}

fn Trial.change_routes(edit self) {
  person = @pick(people)
  owner = @pick(["ann", "bob"])
  condition = @pick(conditions)
  members = List.filled_by(1 + @rng.below(4), _ => @pick(@targets))
  match @rng.below(10) {
    0..=2 => if @save(person, "FORWARD {condition} {members[0]}") {
      @model.rules[(person, condition)] = members[0]
    }
    3..=5 => if @save(person, "UNFORWARD {condition}") {
      @model.rules.swap_remove((person, condition))
    }
    6 => if @save(owner, "UNGROUP team") { @model.groups.swap_remove("{owner}/team") }
    else => @set_group(owner, "team", members)
  }
}

// A count may be too high by one, or too old.
fn Trial.take_end(edit self, device: Device, id: Int) {
  if @rng.below(3) == 0 { return @request(device, "TAKE {id}") }

  count = max(@model.lines_to(id, device.person).size + 1 - @rng.below(12), 0)
  @request(device, "TAKE {id} {count}")
}

fn Trial.do_anything(edit self) {
  device = @pick_device(enough: 10) else return

  // Most requests are about a call that the person has to do with, but some are stale or meddling.
  call = @pick_incoming(device) else people_of(@board).seat(device.person)?.call
  id = if call is some(own) and @rng.below(5) > 0 {
    Int(own)
  } else {
    max(ringer_of(@board).call_count - @rng.below(3), 0)
  }

  match @rng.below(23) {
    0..=5 => @request(device, "CALL {@pick(@targets)}")
    6 | 7 => @request(device, "ANSWER {id}")
    8 | 9 => @request(device, "DECLINE {id}")
    10..=12 => @request(device, "HANGUP {id}")
    13 => @request(device, "SAY {id} hi")
    14 => @sign_out(device)
    15 | 16 => @wait()
    17 => @request(device, "CURRENT")
    18 | 19 => @take_end(device, id)
    else => @change_routes()
  }
}

// Most calls are to a team, and are soon answered and ended, so people often come free while
// another call is ringing.
fn Trial.staff_desk(edit self) {
  device = @pick_device(enough: 9) else return
  if @rng.below(4) == 0 { return @do_anything() }

  if people_of(@board).seat(device.person) is some(seat) {
    if seat.peer is none { return }
    match @rng.below(4) {
      0 => @request(device, "HANGUP {Int(seat.call)}")
      1 => @sign_out(device)
      else => @sign_in([device.person])
    }
  } else if @pick_incoming(device) is some(call) and @rng.below(2) == 0 {
    @request(device, "ANSWER {Int(call)}")
  } else {
    dialed = @pick(["ann/team", "bob/team", @pick(people)])
    @request(device, "CALL {dialed}")
  }
}

// Someone who is being rung declines, and at once places a call that may lead to the caller.
fn Trial.decline_and_call(edit self) {
  device = @rng.choice(@devices) else return @do_anything()
  call = @pick_incoming(device) else return @do_anything()
  @request(device, "DECLINE {Int(call)}")
  @request(device, "CALL {@pick(@targets)}")
}

// Ann and Bob mostly talk, drop and take their ends. Many messages are long, so that the oldest are
// soon pushed out.
fn Trial.converse(edit self) {
  device = @pick_device(enough: 6, one_of: ["ann", "bob"]) else return
  if people_of(@board).seat(device.person) is none {
    return @request(device, if device.person == "ann" { "CALL bob" } else { "CALL ann" })
  }

  id = ringer_of(@board).call_count
  match @rng.below(20) {
    0..=5 => {
      size = [0, 9_000, 16_372, 16_373][@rng.below(4)]  // Four of the longest make just 64 KiB.
      for _ in 0..=@rng.below(5) {
        text = "{@rng.below(1_000)}".pad_end(size, 'x')
        @request(device, "SAY {id} {text}")
      }
    }
    6..=14 => @take_end(device, id)
    15 => @request(device, "CURRENT")
    16..=18 => @sign_out(device)
    else => @wait()
  }
}

// ## Tests

test "the switchboard agrees with a plain model, and leaves nothing ringing" (seed: u64) {
  var trial = Trial(seed, people)
  trial.run(300, Trial.do_anything)
  if trial.rng.below(2) == 0 {
    trial.begin_shutdown()
    trial.run(30, Trial.do_anything)
  }

  trial.ring_out()
}

// `cat/crowd` takes nearly all of a call's places, so the limit falls among the other names. Two
// of its people are near, and their rules compete for places with the rest of it.
test "the switchboard agrees with the model on calls that are near the limit" (seed: u64) {
  var trial = Trial(seed, people + crowd)
  last = crowd[200..242 + trial.rng.below(4)] + [trial.pick(people)]
  trial.set_group("cat", "a", crowd[..100])
  trial.set_group("cat", "b", crowd[100..200])
  trial.set_group("cat", "c", last)
  trial.set_group("cat", "crowd", [
    trial.pick(people),
    trial.pick(people),
    "cat/a",
    "cat/b",
    "cat/c",
  ])
  trial.targets.extend(["cat/crowd", "cat/crowd", "cat/crowd"])
  for _ in 0..30 { trial.change_routes() }

  trial.run(100, Trial.do_anything)
}

test "the switchboard agrees with the model when people often come free" (seed: u64) {
  var trial = Trial(seed, people)
  trial.set_group("ann", "team", people)
  trial.set_group("bob", "team", people.reversed()[..3])
  trial.run(300, Trial.staff_desk)
  trial.ring_out()
}

test "the switchboard agrees with the model when people decline a call and place their own" (
  seed: u64,
) {
  var trial = Trial(seed, people)
  trial.set_group("ann", "team", people)
  for _ in 0..10 { trial.change_routes() }

  trial.run(200, Trial.decline_and_call)
  trial.ring_out()
}

test "the switchboard agrees with the model on calls that drop and move, and leaves nobody busy" (
  seed: u64,
) {
  var trial = Trial(seed, people)
  trial.run(80, Trial.converse)
  for device in copy trial.devices { trial.sign_out(device) }
  for _ in 0..trial.model.grace_seconds / 15 { trial.wait() }

  trial.compare()
  expect people.all(person => people_of(trial.board).seat(name(person)) is none)
  expect inbox_owners(trial.board).is_empty()
}

// A slow, plain switchboard, written from the rules in README.md and NOTES.md. It keeps no indexes,
// has no limits but the 250 names and the 64 KiB of messages, works in the protocol's words, and
// calls nothing of the real one's.

pub data Phone { id: Int, person: Text, name: Text }

data Call {
  id: Int,
  caller: Phone,
  dialed: Text,
  callee: Phone? = none,
  is_live: Bool = true,
  seen: Set<Text> = Set(),  // the people and groups that it has reached, nearest first
  outcomes: Map<Text, Text> = Map(),
  stopped: Set<Int> = Set(),  // the devices that it has rung and then given up on
  away: Map<Text, Absence> = Map(),
}

// `count` is how many messages had been said to the end when it went away.
data Absence { until_second: Int, count: Int }

data Ring { call: Int, person: Text, until_second: Int, is_on: Bool = true }

data Said { call: Int, to: Text, line: Text }

pub type Model {
  pub groups: Map<Text, List<Text>> = Map(),
  pub rules: Map<(Text, Text), Text> = Map(),
  pub told: List<(Int, Text)> = [],  // each is a device's id, and a line
  pub missed: List<Text> = [],       // each is a person, a caller and a name
  pub is_stopping: Bool = false,
  pub grace_seconds: Int = 0,
  phones: List<Phone> = [],
  calls: List<Call> = [],
  rings: List<Ring> = [],         // oldest first
  drops: List<(Int, Text)> = [],  // each is a call and a person, oldest first
  second: Int = 0,
  said: List<Said> = [],  // every message of every call
}

pub fn Model.new() -> Model { Model {} }

fn Model.phones_of(self, person: Str) -> List<Phone> {
  @phones.filter(phone => phone.person == person)
}

// No call rings a device twice, so one that it has stopped has no more to do with it.
fn Model.phones_for(self, id: Int, person: Str) -> List<Phone> {
  @phones_of(person).filter(phone => not @calls[id - 1].stopped.has(phone.id))
}

fn Model.tell(edit self, phone: Phone, line: Str) { @told.push((phone.id, line)) }

fn Model.is_in_call(self, person: Str) -> Bool {
  @calls.any(
    call => call.is_live and (call.caller.person == person or call.callee?.person == person)
  )
}

fn Model.can_count(self, call: Call, name: Str) -> Bool {
  name != call.caller.person and (not name.has('/') or @groups.has(name))
}

// Adds this name, and all that it leads to through groups alone.
fn Model.add_dialed(self, call: Call, name: Str, edit dialed: Set<Text>) {
  if @can_count(call, name) and dialed.add(name) and @groups.get(name) is some(members) {
    for member in members { @add_dialed(call, member, edit dialed) }
  }
}

// The 250 places go to `first`, and then to the nearest of all that the call would reach with no
// limit.
fn Model.reach_250(self, edit call: Call, names: [Text], first: Set<Text> = Set()) -> List<Text> {
  var unlimited = copy call
  _ = @reach(edit unlimited, names, none)
  @reach(
    edit call,
    names,
    Set.of((first.keys() + unlimited.seen.difference(first).keys()).first_items(250)),
  )
}

// Tries these names, then all that they lead to, and so on. Returns the people who start to ring.
fn Model.reach(self, edit call: Call, names: [Text], only: Set<Text>?) -> List<Text> {
  if names.is_empty() { return [] }

  var to_ring = List<Text>(), further = List<Text>()
  for name in names {
    if call.seen.has(name) or not @can_count(call, name) or only?.has(name) == false { continue }

    call.seen.add(name)
    if @groups.get(name) is some(members) {
      further.extend(members)
    } else if @why_not_rung(name) is some(why) {
      further.append(@pass_on(edit call, name, why))
    } else {
      to_ring.push(name)
    }
  }

  to_ring + @reach(edit call, further, only)
}

fn Model.why_not_rung(self, person: Str) -> Text? {
  if @rules.has((person, "always")) { return "always" }
  if @is_in_call(person) { return "busy" }
  if @phones_of(person).is_empty() { return "offline" }
  none
}

// Returns the name that the person's rule leads to, if they have one.
fn Model.pass_on(self, edit call: Call, person: Str, why: Str) -> List<Text> {
  call.outcomes[person] = why
  [@rules.get((person, why)) else return []]
}

// Saves a call that has changed, rings these people, and fails it if nobody is ringing.
fn Model.go_on(edit self, call: Call, to_ring: [Text]) {
  @calls[call.id - 1] = call
  for person in to_ring {
    @rings.push(Ring { call: call.id, person, until_second: @second + 30 })
  }

  for phone in to_ring.flat_map(person => @phones_for(call.id, person)) {
    @tell(phone, "RING {call.id} {call.caller.person} {call.dialed}")
  }

  if not @rings_of(call.id).is_empty() { return }

  best =
    ["declined", "busy", "no_answer", "offline"].first_where(why => call.outcomes.values().has(why))
  @tell(call.caller, "FAILED {call.id} {best else "no_route"}")
  @miss(call)
}

fn Model.miss(edit self, call: Call) {
  @calls[call.id - 1].is_live = false
  for name in call.seen {
    if name.has('/') or call.outcomes.get(name) == "declined" { continue }
    @missed.push("{name} {call.caller.person} {call.dialed}")
  }
}

fn Model.give_up(edit self, id: Int, person: Str, why: Str) {
  for phone in @phones_for(id, person) {
    @tell(phone, "STOP {id} {why}")
    @calls[id - 1].stopped.add(phone.id)
  }

  for edit ring in @rings {
    if (ring.call, ring.person) == (id, person) { ring.is_on = false }
  }

  var call = copy @calls[id - 1]
  next = @pass_on(edit call, person, why)
  to_ring = @reach_250(edit call, if @is_stopping { [] } else { next })
  @go_on(call, to_ring)
}

fn Model.rings_of(self, id: Int) -> List<Ring> {
  @rings.filter(ring => ring.is_on and ring.call == id)
}

fn Model.calls_ringing(self, person: Str) -> List<Call> {
  @rings.filter(ring => ring.is_on and ring.person == person).map(ring => @calls[ring.call - 1])
}

fn Model.calls_ringing_phone(self, phone: Phone) -> List<Call> {
  @calls_ringing(phone.person).filter(call => not call.stopped.has(phone.id))
}

// Returns the calls that are still ringing and count this person as busy, oldest first.
pub fn Model.calls_finding_busy(self, person: Str) -> List<Int> {
  @calls
    .filter(call => call.is_live and call.callee is none and call.outcomes.get(person) == "busy")
    .map(call => call.id)
}

fn Model.stop_all(edit self, id: Int, why: Str, except: Phone?) {
  for phone in @rings_of(id).flat_map(ring => @phones_for(id, ring.person)) {
    if except != phone { @tell(phone, "STOP {id} {why}") }
  }

  for edit ring in @rings {
    if ring.call == id { ring.is_on = false }
  }
}

fn Model.connect(edit self, id: Int, phone: Phone) {
  @stop_all(id, "answered_elsewhere", phone)
  @calls[id - 1].callee = phone
  caller = @calls[id - 1].caller
  @tell(caller, "CONNECTED {id} {phone.person} {phone.name}")
  @tell(phone, "CONNECTED {id} {caller.person} {caller.name}")
  for other in @calls_ringing(phone.person) { @give_up(other.id, phone.person, "busy") }
}

fn Model.call_of(self, phone: Phone) -> Call? {
  copy @calls.first_where(call => call.is_live and (call.caller == phone or call.callee == phone))
}

fn Call.other_end(self, phone: Phone) -> Phone? {
  if @caller == phone { @callee } else { @caller }
}

fn Model.tell_unless_away(edit self, call: Call, end: Phone, line: Str) {
  if not call.away.has(end.person) { @tell(end, line) }
}

fn Model.drop(edit self, call: Call, phone: Phone) {
  if call.other_end(phone) is some(other) and @grace_seconds > 0 and not @is_stopping {
    count = @lines_to(call.id, phone.person).size
    @calls[call.id - 1].away[phone.person] = Absence {
      until_second: @second + @grace_seconds,
      count,
    }

    @drops.retain(drop => drop != (call.id, phone.person))
    @drops.push((call.id, phone.person))
    @tell_unless_away(call, other, "AWAY {call.id}")
  } else {
    @leave(call, phone, "disconnected")
  }
}

fn Model.leave(edit self, call: Call, phone: Phone, why: Str) {
  if call.other_end(phone) is some(other) {
    @calls[call.id - 1].is_live = false
    @tell_unless_away(call, other, "ENDED {call.id} {why}")
    if not @is_stopping { @come_free([phone.person, other.person]) }
  } else {
    @stop_all(call.id, "canceled", none)
    @miss(call)
  }
}

fn Model.come_free(edit self, people: [Text]) {
  for id in 1..=@calls.size {
    to_ring = people.filter(person => {
      @calls_finding_busy(person).has(id) and not @phones_for(id, person).is_empty()
    })

    if to_ring.is_empty() { continue }

    var call = copy @calls[id - 1]
    for person in to_ring { call.outcomes.swap_remove(person) }

    @go_on(call, to_ring)
  }
}

// ## What devices do

pub fn Model.sign_in(edit self, phone: Phone) {
  earlier = @phones_of(phone.person).filter(other => other.name == phone.name)
  @phones.push(phone)
  for call in @calls_ringing(phone.person) {
    @tell(phone, "RING {call.id} {call.caller.person} {call.dialed}")
  }

  for other in earlier {
    @sign_out(other)
    @tell(other, "BYE replaced")
  }
}

pub fn Model.sign_out(edit self, phone: Phone) {
  @phones.retain(other => other != phone)
  ringing = @calls_ringing_phone(phone)
  if @call_of(phone) is some(call) { @drop(call, phone) }
  for call in ringing {
    @tell(phone, "STOP {call.id} offline")
    if @phones_for(call.id, phone.person).is_empty() { @give_up(call.id, phone.person, "offline") }
  }
}

pub fn Model.wait(edit self, seconds: Int) {
  @second += seconds
  for (id, person) in copy @drops {
    call = @calls[id - 1]
    if call.is_live and call.away.get(person) is some(absence) and absence.until_second <= @second {
      @leave(call, call.end_of(person), "disconnected")
    }
  }

  // Calls time out in the order that they began to ring, each for all whom it began to ring then,
  // nearest first.
  for due in @rings.filter(ring => ring.until_second <= @second) {
    seen = @calls[due.call - 1].seen
    for ring in @rings_of(due.call).sorted_by(ring => seen.position(ring.person) else 0) {
      if ring.until_second == due.until_second { @give_up(ring.call, ring.person, "no_answer") }
    }
  }

  @rings.retain(ring => ring.until_second > @second)
}

// This and the rest return the reply.
pub fn Model.call(edit self, phone: Phone, dialed: Str) -> Text {
  if @is_in_call(phone.person) { return "ERR in_call" }
  if dialed.has('/') and not @groups.has(dialed) { return "ERR unknown_name" }
  if dialed == phone.person { return "ERR self_call" }

  var call = Call { id: @calls.size + 1, caller: phone, dialed }
  var dialed_names = Set<Text>()
  @add_dialed(call, dialed, edit dialed_names)
  is_too_wide = dialed_names.size > 250
  to_ring = @reach_250(edit call, [dialed], if is_too_wide { Set() } else { dialed_names })
  crossed = @calls
    .filter(other => other.is_live and other.callee is none)
    .filter(other => other.seen.has(phone.person) and call.seen.has(other.caller.person))
    .filter(
      other => other.outcomes.get(phone.person) != "declined" or dialed == other.caller.person
    )
  if crossed.min_by(other => call.seen.position(other.caller.person) else 0) is some(nearest) {
    @connect(nearest.id, phone)
    return "OK {nearest.id}"
  }

  if is_too_wide { return "ERR too_wide" }
  if @is_stopping { return "ERR down" }

  @calls.push(call)
  @go_on(call, to_ring)
  if not to_ring.is_empty() {
    for other in @calls_ringing(phone.person) { @give_up(other.id, phone.person, "busy") }
  }

  "OK {call.id}"
}

pub fn Model.answer(edit self, phone: Phone, id: Int) -> Text {
  if not @calls_ringing_phone(phone).any(call => call.id == id) { return "ERR gone" }
  @connect(id, phone)
  "OK"
}

pub fn Model.decline(edit self, phone: Phone, id: Int) -> Text {
  if not @calls_ringing_phone(phone).any(call => call.id == id) { return "ERR gone" }
  @give_up(id, phone.person, "declined")
  "OK"
}

pub fn Model.hang_up(edit self, phone: Phone, id: Int) -> Text {
  call = @call_of(phone) else return "ERR gone"
  if call.id != id { return "ERR gone" }
  @leave(call, phone, "hung_up")
  "OK"
}

pub fn Model.say(edit self, phone: Phone, id: Int, text: Str) -> Text {
  call = @call_of(phone) else return "ERR gone"
  if call.id != id { return "ERR gone" }
  other = call.other_end(phone) else return "ERR not_connected"
  line = "MESSAGE {id} {text}"
  if call.away.get(other.person) is some(absence)
      and not fit_in_64_kib(@lines_to(id, other.person)[absence.count..] + [line]) {
    return "ERR peer_behind"
  }

  @said.push(Said { call: id, to: other.person, line })
  @tell_unless_away(call, other, line)
  "OK"
}

fn Model.connected_call(self, person: Str) -> Call? {
  copy @calls.first_where(call => {
    call.is_live
      and call.callee is some(callee)
      and [call.caller, callee].any(end => end.person == person)
  })
}

// The latest device to have this person's end of a connected call.
fn Call.end_of(self, person: Str) -> Phone {
  if @caller.person == person { @caller } else { @callee else panic("it isn't connected") }
}

pub fn Model.current(self, phone: Phone) -> Text {
  call = @connected_call(phone.person) else return "ERR gone"
  mine = call.end_of(phone.person)
  other = call.other_end(mine) else panic("it's connected")
  if call.away.has(phone.person) { return "OK {call.id} {other.person} away" }
  "OK {call.id} {other.person} {if mine == phone { "here" } else { "elsewhere" }}"
}

pub fn Model.lines_to(self, id: Int, person: Str) -> List<Text> {
  @said.filter(said => said.call == id and said.to == person).map(said => said.line)
}

fn fit_in_64_kib(lines: [Text]) -> Bool { lines.sum(line => line.size + 1) <= 65_536 }

pub fn Model.take_end(edit self, phone: Phone, id: Int, count: Int?) -> Text {
  call = @connected_call(phone.person) else return "ERR gone"
  if call.id != id { return "ERR gone" }

  had = call.end_of(phone.person)
  other = call.other_end(had) else panic("it's connected")
  if had == phone { return "ERR in_call" }

  lines = @lines_to(id, phone.person)
  first = count else call.away.get(phone.person)?.count else lines.size
  if first > lines.size { return "ERR bad_arguments" }
  if not fit_in_64_kib(lines[first..]) { return "ERR too_old" }

  if call.caller == had { @calls[id - 1].caller = phone } else { @calls[id - 1].callee = phone }
  @calls[id - 1].away.swap_remove(phone.person)
  @tell(phone, "RESUMED {id} {other.person} {other.name}")
  if call.away.has(other.person) { @tell(phone, "AWAY {id}") }
  for line in lines[first..] { @tell(phone, line) }

  @tell_unless_away(call, other, "RESUMED {id} {phone.person} {phone.name}")
  @tell_unless_away(call, had, "ENDED {id} moved")
  "OK {@lines_to(id, other.person).size}"
}

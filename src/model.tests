// A slow, plain switchboard, written from the rules in README.md and NOTES.md. It keeps no indexes,
// has no limits, works in the protocol's words, and calls nothing of the real one's.

pub data Phone { id: Int, person: Text, name: Text }

data Call {
  id: Int,
  caller: Phone,
  dialed: Text,
  callee: Phone? = none,
  is_live: Bool = true,
  seen: List<Text> = [],            // the people and groups that it has reached
  ringing: Map<Text, Int> = Map(),  // until which second
  outcomes: Map<Text, Text> = Map(),
}

pub type Model {
  pub groups: Map<Text, List<Text>> = Map(),
  pub rules: Map<(Text, Text), Text> = Map(),
  pub told: List<Text> = [],    // each is a device's id, and a line
  pub missed: List<Text> = [],  // each is a person, a caller and a name
  phones: List<Phone> = [],
  calls: List<Call> = [],
  second: Int = 0,
}

pub fn Model.new() -> Model { Model {} }

fn Model.phones_of(self, person: Str) -> List<Phone> {
  @phones.filter(phone => phone.person == person)
}

fn Model.tell(edit self, phone: Phone, line: Str) { @told.push("{phone.id} {line}") }

fn Model.is_in_call(self, person: Str) -> Bool {
  @calls.any(
    call => call.is_live and (call.caller.person == person or call.callee?.person == person)
  )
}

// Returns the people who start to ring.
fn Model.reach(self, edit call: Call, name: Str) -> List<Text> {
  if call.seen.has(name) or name == call.caller.person { return [] }

  call.seen.push(name)
  if name.has('/') {
    return (@groups.get(name) else []).flat_map(member => @reach(edit call, member))
  }

  if @rules.has((name, "always")) { return @pass_on(edit call, name, "always") }
  if @phones_of(name).is_empty() { return @pass_on(edit call, name, "offline") }
  if @is_in_call(name) { return @pass_on(edit call, name, "busy") }

  call.ringing[name] = @second + 30
  [name]
}

fn Model.pass_on(self, edit call: Call, person: Str, why: Str) -> List<Text> {
  call.ringing.swap_remove(person)
  call.outcomes[person] = why
  @reach(edit call, @rules.get((person, why)) else return [])
}

// Saves a call that has changed, rings these people, and fails it if nobody is ringing.
fn Model.go_on(edit self, call: Call, to_ring: [Text]) {
  @calls[call.id - 1] = call
  for phone in to_ring.flat_map(person => @phones_of(person)) {
    @tell(phone, "RING {call.id} {call.caller.person} {call.dialed}")
  }

  if not call.ringing.is_empty() { return }

  best =
    ["declined", "busy", "no_answer", "offline"].first_where(why => call.outcomes.values().has(why))
  @tell(call.caller, "FAILED {call.id} {best else "no_route"}")
  @miss(call)
}

fn Model.miss(edit self, call: Call) {
  @calls[call.id - 1].is_live = false
  for name in call.seen {
    if name.has('/') or call.outcomes.get(name) == "declined" { continue }
    @missed.push("{name} {call.caller.person} {call.dialed}")
  }
}

fn Model.give_up(edit self, id: Int, person: Str, why: Str) {
  for phone in @phones_of(person) { @tell(phone, "STOP {id} {why}") }

  var call = copy @calls[id - 1]
  to_ring = @pass_on(edit call, person, why)
  @go_on(call, to_ring)
}

fn Model.calls_ringing(self, person: Str) -> List<Call> {
  @calls.filter(call => call.ringing.has(person))
}

fn Model.stop_all(edit self, id: Int, why: Str, except: Phone?) {
  for phone in @phones.filter(phone => @calls[id - 1].ringing.has(phone.person)) {
    if except != phone { @tell(phone, "STOP {id} {why}") }
  }

  @calls[id - 1].ringing.clear()
}

fn Model.connect(edit self, id: Int, phone: Phone) {
  @stop_all(id, "answered_elsewhere", phone)
  @calls[id - 1].callee = phone
  caller = @calls[id - 1].caller
  @tell(caller, "CONNECTED {id} {phone.person} {phone.name}")
  @tell(phone, "CONNECTED {id} {caller.person} {caller.name}")
  for other in @calls_ringing(phone.person) { @give_up(other.id, phone.person, "busy") }
}

fn Model.call_of(self, phone: Phone) -> Call? {
  copy @calls.first_where(call => call.is_live and (call.caller == phone or call.callee == phone))
}

fn Call.other_end(self, phone: Phone) -> Phone? {
  if @caller == phone { @callee } else { @caller }
}

fn Model.leave(edit self, call: Call, phone: Phone, why: Str) {
  if call.other_end(phone) is some(other) {
    @calls[call.id - 1].is_live = false
    @tell(other, "ENDED {call.id} {why}")
  } else {
    @stop_all(call.id, "canceled", none)
    @miss(call)
  }
}

// ## What devices do

pub fn Model.sign_in(edit self, phone: Phone) {
  earlier = @phones_of(phone.person).filter(other => other.name == phone.name)
  @phones.push(phone)
  for call in @calls_ringing(phone.person) {
    @tell(phone, "RING {call.id} {call.caller.person} {call.dialed}")
  }

  for other in earlier {
    @sign_out(other)
    @tell(other, "BYE replaced")
  }
}

pub fn Model.sign_out(edit self, phone: Phone) {
  @phones.retain(other => other != phone)
  if @call_of(phone) is some(call) { @leave(call, phone, "disconnected") }
  for call in @calls_ringing(phone.person) {
    @tell(phone, "STOP {call.id} offline")
    if @phones_of(phone.person).is_empty() { @give_up(call.id, phone.person, "offline") }
  }
}

pub fn Model.wait(edit self, seconds: Int) {
  @second += seconds
  for call in copy @calls {
    for person, until in call.ringing {
      if until <= @second { @give_up(call.id, person, "no_answer") }
    }
  }
}

// This and the rest return the reply. If the call crosses several, it joins the one that's
// `preferred`.
pub fn Model.call(edit self, phone: Phone, dialed: Str, preferred: Int?) -> Text {
  if @is_in_call(phone.person) { return "ERR in_call" }
  if dialed.has('/') and not @groups.has(dialed) { return "ERR unknown_name" }
  if dialed == phone.person { return "ERR self_call" }

  var call = Call { id: @calls.size + 1, caller: phone, dialed }
  to_ring = @reach(edit call, dialed)
  crossed = @calls
    .filter(other => other.is_live and other.callee is none)
    .filter(other => other.seen.has(phone.person) and call.seen.has(other.caller.person))
    .map(other => other.id)
  if crossed.first() is some(first) {
    id = if preferred is some(choice) and crossed.has(choice) { choice } else { first }
    @connect(id, phone)
    return "OK {id}"
  }

  @calls.push(call)
  @go_on(call, to_ring)
  if not to_ring.is_empty() {
    for other in @calls_ringing(phone.person) { @give_up(other.id, phone.person, "busy") }
  }

  "OK {call.id}"
}

pub fn Model.answer(edit self, phone: Phone, id: Int) -> Text {
  if not @calls_ringing(phone.person).any(call => call.id == id) { return "ERR gone" }
  @connect(id, phone)
  "OK"
}

pub fn Model.decline(edit self, phone: Phone, id: Int) -> Text {
  if not @calls_ringing(phone.person).any(call => call.id == id) { return "ERR gone" }
  @give_up(id, phone.person, "declined")
  "OK"
}

pub fn Model.hang_up(edit self, phone: Phone, id: Int) -> Text {
  call = @call_of(phone) else return "ERR gone"
  if call.id != id { return "ERR gone" }
  @leave(call, phone, "hung_up")
  "OK"
}

pub fn Model.say(edit self, phone: Phone, id: Int, text: Str) -> Text {
  call = @call_of(phone) else return "ERR gone"
  if call.id != id { return "ERR gone" }
  @tell(call.other_end(phone) else return "ERR not_connected", "MESSAGE {id} {text}")
  "OK"
}

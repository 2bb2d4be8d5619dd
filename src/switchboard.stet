// Who is signed in, and the calls between them. Nothing here waits or uses a port: each method
// changes the switchboard, and leaves notices of what the devices have to be told.
import shared_state { Queue, Table, Visitor }
import ./missed { Backlog, MissedCall, MissedNumber }
import ./names { CallId, Device, DeviceId, Name, Target }
import ./protocol { Action, EndCause, Refusal }
import ./ringer { Notice, Outcome, Ringer }
import ./state { State }
import ./tree { Branch, Reason, Tree }

const max_devices_per_person = 16
const max_incoming_calls = 100  // Someone who has this many calls ringing is busy.

// What a change needs to know of things outside the switchboard.
pub data World { time: MonotonicTime, date: Moment, saved: Frozen<State> }

// A person's place in a call. It has no peer while a call that they placed is still ringing, and a
// connected call is no more than its two seats.
data Seat { call: CallId, device: Device, peer: Device? = none }

// Each of the `incoming` calls is ringing all of the `devices`. Someone who has a seat has none.
data Person {
  devices: List<Device> = [],
  seat: Seat? = none,
  incoming: List<CallId> = [],
  last_missed: MissedNumber = 0,
}

// A call that's still ringing. Its race is in a row of the ringer's, since a change copies each row
// that it edits, and a device that comes or goes seldom changes the tree.
data Attempt { caller: Device, dialed: Target, placed_at: Moment, tree: Tree }

pub data Deadline { time: MonotonicTime, call: CallId }

pub type Switchboard {
  ring_time: Duration,
  people: Table<Name, Person> = Table(),
  attempts: Table<CallId, Attempt> = Table(),
  ringer: Ringer = Ringer(),
  deadlines: Queue<Deadline> = Queue(),  // in order, since everyone rings for the same time
  pub unsaved: Backlog,
  sign_in_count: Int = 0,
}

pub fn Switchboard.new(people: [Name], ring_time: Duration, saved: State) -> Switchboard {
  var board = Switchboard { ring_time, unsaved: Backlog(saved.last_missed) }
  for name in people { board.people.put(name, Person {}) }
  board
}

pub fn Switchboard.visit_tables(edit self, edit visitor: Visitor) {
  @people.visit(edit visitor)
  @attempts.visit(edit visitor)
  @ringer.visit_tables(edit visitor)
  @deadlines.visit(edit visitor)
  @unsaved.visit_tables(edit visitor)
}

// Returns what the devices have to be told, in order, since this was last called.
pub fn Switchboard.take_notices(edit self) -> List<Notice> { @ringer.take_notices() }

// ## Devices

// A device takes the place of the person's earlier one of the same name, since a phone that changes
// networks comes back before its old connection is known to be dead.
pub fn Switchboard.sign_in(edit self, world: World, person: Name, name: Name) -> Device
    fails Refusal {
  devices = @people.at(person).devices
  replaced = devices.first_where(other => other.name == name)
  if replaced is none and devices.size >= max_devices_per_person { fail Refusal.too_many_devices }

  @sign_in_count += 1
  device = Device { id: DeviceId(@sign_in_count), person, name }
  @people.at_to_edit(person).devices.push(device)
  for call in copy @people.at(person).incoming { @ring_device(call, device.id) }

  // This comes last, so that the calls that are ringing don't find the person offline.
  if replaced is some(earlier) {
    @sign_out(world, earlier)
    @ringer.tell(earlier.id, :bye(:replaced))
  }

  device
}

// Does nothing if the device has already been signed out.
pub fn Switchboard.sign_out(edit self, world: World, device: Device) {
  @people.at_to_edit(device.person).devices.retain(other => other.id != device.id)

  person = copy @people.at(device.person)
  if person.seat is some(seat) and seat.device == device { @leave(seat, :disconnected) }
  for call in person.incoming {
    @ringer.stop(call, device.id, :offline)
    if person.devices.is_empty() { @give_up_on(world, call, device.person, :offline) }
  }
}

// ## Requests

// Returns the call's id if the action placed one. A refusal changes nothing.
pub fn Switchboard.act(edit self, world: World, device: Device, action: Action) -> CallId?
    fails Refusal {
  match action {
    :call(dialed) => return @place(world, device, dialed)
    :answer(call) => {
      @check_rings(call, device)
      @connect(world, call, device)
    }
    :decline(call) => {
      @check_rings(call, device)
      @give_up_on(world, call, device.person, :declined)
    }
    :hang_up(call) => @leave(@seat_of(call, device), :hung_up)
    :say(call, text) => @ringer.tell(@peer_of(call, device), :message(call, text))
  }

  none
}

// A call that's over and one that's someone else's get the same refusal, here and in `seat_of`.
fn Switchboard.check_rings(self, call: CallId, device: Device) fails Refusal {
  if not @ringer.is_ringing(call, device.id) { fail Refusal.gone }
}

fn Switchboard.seat_of(self, call: CallId, device: Device) -> Seat fails Refusal {
  seat = @people.at(device.person).seat else fail Refusal.gone
  if seat.call != call or seat.device != device { fail Refusal.gone }
  seat
}

// Returns the device at the other end of this one's call.
pub fn Switchboard.peer_of(self, call: CallId, device: Device) -> DeviceId fails Refusal {
  @seat_of(call, device).peer?.id else fail Refusal.not_connected
}

fn Switchboard.place(edit self, world: World, caller: Device, dialed: Target) -> CallId
    fails Refusal {
  if @people.at(caller.person).seat is not none { fail Refusal.in_call }
  world.saved.check_exists(dialed, name => @people.has(name))
  if dialed == :person(caller.person) { fail Refusal.self_call }

  var tree = Tree(caller.person)
  until = world.time + @ring_time
  to_ring = tree.grow(dialed, world.saved, person => @people.get(person)?.branch(until))

  // Joining a call rings nobody and can't be missed, so the limits below don't apply to it.
  if @crossed_call(caller.person, tree) is some(earlier) {
    @connect(world, earlier, caller)
    return earlier
  }

  if tree.is_cut_short { fail Refusal.too_wide }
  if @unsaved.is_full() { fail Refusal.down }

  call = @ringer.open_call()
  @attempts.put(call, Attempt { caller, dialed, placed_at: world.date, tree })
  @ring_people(world, call, to_ring)
  @fail_if_hopeless(call)
  if @attempts.has(call) { @take_seat(world, Seat { call, device: caller }) }
  call
}

// Two calls cross if each has reached the other's caller, and the new one then answers the earlier.
// Returns the first call still ringing that crosses a new one, which has this caller and tree.
fn Switchboard.crossed_call(self, caller: Name, tree: Tree) -> CallId? {
  for person, _ in tree.branches {
    seat = @people.at(person).seat else continue
    if seat.peer is none and @attempts.at(seat.call).tree.branches.has(caller) { return seat.call }
  }

  none
}

fn Switchboard.connect(edit self, world: World, call: CallId, winner: Device) {
  caller = @attempts.at(call).caller
  @finish(call, :answered(winner))
  @take_seat(world, Seat { call, device: caller, peer: winner })
  @take_seat(world, Seat { call, device: winner, peer: caller })
}

// The person is busy from now on, even to the calls that are already ringing them.
fn Switchboard.take_seat(edit self, world: World, seat: Seat) {
  person = seat.device.person
  @people.at_to_edit(person).seat = seat
  for call in copy @people.at(person).incoming { @give_up_on(world, call, person, :busy) }
}

fn Switchboard.leave(edit self, seat: Seat, cause: EndCause) {
  @people.at_to_edit(seat.device.person).seat = none
  peer = seat.peer else return @finish(seat.call, :canceled)
  @people.at_to_edit(peer.person).seat = none
  @ringer.tell(peer.id, :ended(seat.call, cause))
}

// ## Ringing

// Returns how a call that reaches this person begins.
fn Person.branch(self, ring_until: MonotonicTime) -> Branch {
  if @devices.is_empty() { return :ended(:offline) }
  if @seat is not none or @incoming.size >= max_incoming_calls { return :ended(:busy) }
  :ringing(ring_until)
}

fn Switchboard.ring_people(edit self, world: World, call: CallId, people: [Name]) {
  if people.is_empty() { return }

  @deadlines.push_back(Deadline { time: world.time + @ring_time, call })
  for person in people {
    @people.at_to_edit(person).incoming.push(call)
    for device in copy @people.at(person).devices { @ring_device(call, device.id) }
  }
}

fn Switchboard.ring_device(edit self, call: CallId, device: DeviceId) {
  attempt = @attempts.at(call)
  @ringer.ring(call, device, attempt.caller.person, attempt.dialed)
}

// Stops ringing one person, and follows their rule for that. The call fails if it's left with
// nobody.
fn Switchboard.give_up_on(edit self, world: World, call: CallId, person: Name, reason: Reason) {
  @people.at_to_edit(person).incoming.retain(other => other != call)
  for device in copy @people.at(person).devices { @ringer.stop(call, device.id, reason) }

  edit tree = @attempts.at_to_edit(call).tree
  tree.end_branch(person, reason)
  if world.saved.forwards_to(person, reason.condition) is some(next) {
    until = world.time + @ring_time
    to_ring = tree.grow(next, world.saved, other => @people.get(other)?.branch(until))
    @ring_people(world, call, to_ring)
  }

  @fail_if_hopeless(call)
}

fn Switchboard.fail_if_hopeless(edit self, call: CallId) {
  attempt = @attempts.at(call)
  reason = attempt.tree.failure() else return
  caller = attempt.caller
  @finish(call, :failed(reason))
  @people.at_to_edit(caller.person).seat = none
}

// Ends a call's ringing, with or without a winner.
fn Switchboard.finish(edit self, call: CallId, outcome: Outcome) {
  @ringer.finish(call, @attempts.at(call).caller, outcome)
  for person in @attempts.at(call).tree.ringing() {
    @people.at_to_edit(person).incoming.retain(other => other != call)
  }

  if outcome is not :answered(_) { @record_missed(call) }
  @attempts.remove(call)
}

pub fn Switchboard.next_deadline(self) -> MonotonicTime? { @deadlines.first()?.time }

// Removes the next deadline and returns it, if its time has come.
pub fn Switchboard.take_due(edit self, now: MonotonicTime) -> Deadline? {
  if (try @next_deadline()) > now { return none }
  @deadlines.pop_front()
}

pub fn Switchboard.expire(edit self, world: World, deadline: Deadline) {
  Deadline { time, call } = deadline
  attempt = @attempts.get(call) else return  // The call has been answered, or has ended.
  for person in attempt.tree.overdue(time) { @give_up_on(world, call, person, :no_answer) }
}

// ## Missed calls

fn Switchboard.record_missed(edit self, call: CallId) {
  attempt = @attempts.at(call)
  missed = MissedCall {
    at: attempt.placed_at,
    caller: attempt.caller.person,
    dialed: attempt.dialed,
  }

  for person, branch in attempt.tree.branches {
    if branch is :ended(:declined) { continue }
    @people.at_to_edit(person).last_missed = @unsaved.add(person, missed)
  }
}

// Returns the number of the last call that the person has missed since the server started, or 0.
pub fn Switchboard.last_missed(self, person: Name) -> MissedNumber {
  @people.at(person).last_missed
}

// Who is signed in, and the calls between them. Nothing here waits or uses a port: each method
// changes the switchboard, and leaves notices of what the devices have to be told.
import shared_state { Queue, Table, Visitor }
import ./missed { Backlog, MissedCall, MissedNumber }
import ./names { CallId, Device, DeviceId, Name, Target }
import ./protocol { Action, EndCause, Refusal }
import ./ringer { Notice, Outcome, Ringer }
import ./roster { Roster, Seat }
import ./state { State }
import ./tree { Reason, Tree }

const max_devices_per_person = 16

// What a change needs to know of things outside the switchboard.
pub data World { time: MonotonicTime, date: Moment, saved: Frozen<State> }

// A call that's still ringing. Its race is in a row of the ringer's, since a change copies each row
// that it edits, and a device that comes or goes seldom changes the tree.
data Attempt { caller: Device, dialed: Target, placed_at: Moment, tree: Tree }

pub data Deadline { time: MonotonicTime, call: CallId }

pub type Switchboard {
  ring_time: Duration,
  people: Roster,
  attempts: Table<CallId, Attempt> = Table(),
  ringer: Ringer = Ringer(),
  deadlines: Queue<Deadline> = Queue(),  // in order, since everyone rings for the same time
  pub unsaved: Backlog,
}

pub fn Switchboard.new(people: [Name], ring_time: Duration, saved: State) -> Switchboard {
  Switchboard { ring_time, people: Roster(people), unsaved: Backlog(saved.last_missed) }
}

pub fn Switchboard.visit_tables(edit self, edit visitor: Visitor) {
  @people.visit_tables(edit visitor)
  @attempts.visit(edit visitor)
  @ringer.visit_tables(edit visitor)
  @deadlines.visit(edit visitor)
  @unsaved.visit_tables(edit visitor)
}

// Returns what the devices have to be told, in order, since this was last called.
pub fn Switchboard.take_notices(edit self) -> List<Notice> { @ringer.take_notices() }

// ## Devices

// A device takes the place of the person's earlier one of the same name, since a phone that changes
// networks comes back before its old connection is known to be dead.
pub fn Switchboard.sign_in(edit self, world: World, person: Name, name: Name) -> Device
    fails Refusal {
  devices = @people.devices(person)
  replaced = devices.first_where(other => other.name == name)
  if replaced is none and devices.size >= max_devices_per_person { fail Refusal.too_many_devices }

  device = @people.add_device(person, name)
  for call in @people.incoming(person) { @ring_device(call, device.id) }

  // This comes last, so that the calls that are ringing don't find the person offline.
  if replaced is some(earlier) {
    @sign_out(world, earlier)
    @ringer.tell(earlier.id, :bye(:replaced))
  }

  device
}

// Does nothing if the device has already been signed out.
pub fn Switchboard.sign_out(edit self, world: World, device: Device) {
  if not @people.has_device(device) { return }

  person = device.person
  if @people.seat(person) is some(seat) and seat.device == device { @leave(seat, :disconnected) }
  @people.remove_device(device)
  is_offline = @people.devices(person).is_empty()
  for call in @people.incoming(person) {
    @ringer.stop(call, device.id, :offline)
    if is_offline { @give_up_on(world, call, person, :offline) }
  }
}

// ## Requests

// Returns the call's id if the action placed one. A refusal changes nothing.
pub fn Switchboard.act(edit self, world: World, device: Device, action: Action) -> CallId?
    fails Refusal {
  match action {
    :call(dialed) => return @place(world, device, dialed)
    :answer(call) => {
      @check_rings(call, device)
      @connect(world, call, device)
    }
    :decline(call) => {
      @check_rings(call, device)
      @give_up_on(world, call, device.person, :declined)
    }
    :hang_up(call) => @leave(@seat_of(call, device), :hung_up)
    :say(call, text) => @ringer.tell(@peer_of(call, device), :message(call, text))
  }

  none
}

// A call that's over and one that's someone else's get the same refusal, here and in `seat_of`.
fn Switchboard.check_rings(self, call: CallId, device: Device) fails Refusal {
  if not @ringer.is_ringing(call, device.id) { fail Refusal.gone }
}

fn Switchboard.seat_of(self, call: CallId, device: Device) -> Seat fails Refusal {
  seat = @people.seat(device.person) else fail Refusal.gone
  if seat.call != call or seat.device != device { fail Refusal.gone }
  seat
}

// Returns the device at the other end of this one's call.
pub fn Switchboard.peer_of(self, call: CallId, device: Device) -> DeviceId fails Refusal {
  @seat_of(call, device).peer?.id else fail Refusal.not_connected
}

fn Switchboard.place(edit self, world: World, caller: Device, dialed: Target) -> CallId
    fails Refusal {
  if @people.seat(caller.person) is not none { fail Refusal.in_call }
  world.saved.check_exists(dialed, name => @people.has(name))
  if dialed == :person(caller.person) { fail Refusal.self_call }

  var tree = Tree(caller.person)
  until = world.time + @ring_time
  to_ring = tree.grow(dialed, world.saved, person => @people.branch(person, until))

  // Joining a call rings nobody and can't be missed, so the limits below don't apply to it.
  if @crossed_call(caller.person, tree) is some(earlier) {
    @connect(world, earlier, caller)
    return earlier
  }

  if tree.is_cut_short { fail Refusal.too_wide }
  if @unsaved.is_full() { fail Refusal.down }

  call = @ringer.open_call()
  @attempts.put(call, Attempt { caller, dialed, placed_at: world.date, tree })
  @ring_people(world, call, to_ring)
  @fail_if_hopeless(call)
  if @attempts.has(call) { @take_seat(world, Seat { call, device: caller }) }
  call
}

// Two calls cross if each has reached the other's caller, and the new one then answers the earlier.
// Returns the first call still ringing that crosses a new one, which has this caller and tree.
fn Switchboard.crossed_call(self, caller: Name, tree: Tree) -> CallId? {
  for person, _ in tree.branches {
    seat = @people.seat(person) else continue
    if seat.peer is none and @attempts.at(seat.call).tree.branches.has(caller) { return seat.call }
  }

  none
}

fn Switchboard.connect(edit self, world: World, call: CallId, winner: Device) {
  caller = @attempts.at(call).caller
  @finish(call, :answered(winner))
  @take_seat(world, Seat { call, device: caller, peer: winner })
  @take_seat(world, Seat { call, device: winner, peer: caller })
}

// The person is busy from now on, even to the calls that are already ringing them.
fn Switchboard.take_seat(edit self, world: World, seat: Seat) {
  person = seat.device.person
  @people.set_seat(person, seat)
  for call in @people.incoming(person) { @give_up_on(world, call, person, :busy) }
}

fn Switchboard.leave(edit self, seat: Seat, cause: EndCause) {
  @people.set_seat(seat.device.person, none)
  peer = seat.peer else return @finish(seat.call, :canceled)
  @people.set_seat(peer.person, none)
  @ringer.tell(peer.id, :ended(seat.call, cause))
}

// ## Ringing

fn Switchboard.ring_people(edit self, world: World, call: CallId, people: [Name]) {
  if people.is_empty() { return }

  @deadlines.push_back(Deadline { time: world.time + @ring_time, call })
  for person in people {
    @people.add_incoming(call, person)
    for device in @people.devices(person) { @ring_device(call, device.id) }
  }
}

fn Switchboard.ring_device(edit self, call: CallId, device: DeviceId) {
  attempt = @attempts.at(call)
  @ringer.ring(call, device, attempt.caller.person, attempt.dialed)
}

// Stops ringing one person, and follows their rule for that. The call fails if it's left with
// nobody.
fn Switchboard.give_up_on(edit self, world: World, call: CallId, person: Name, reason: Reason) {
  @people.remove_incoming(call, person)
  for device in @people.devices(person) { @ringer.stop(call, device.id, reason) }

  edit tree = @attempts.at_to_edit(call).tree
  tree.end_branch(person, reason)
  if world.saved.forwards_to(person, reason.condition) is some(next) {
    until = world.time + @ring_time
    to_ring = tree.grow(next, world.saved, other => @people.branch(other, until))
    @ring_people(world, call, to_ring)
  }

  @fail_if_hopeless(call)
}

fn Switchboard.fail_if_hopeless(edit self, call: CallId) {
  attempt = @attempts.at(call)
  reason = attempt.tree.failure() else return
  caller = attempt.caller
  @finish(call, :failed(reason))
  @people.set_seat(caller.person, none)
}

// Ends a call's ringing, with or without a winner.
fn Switchboard.finish(edit self, call: CallId, outcome: Outcome) {
  @ringer.finish(call, @attempts.at(call).caller, outcome)
  for person in @attempts.at(call).tree.ringing() { @people.remove_incoming(call, person) }

  if outcome is not :answered(_) { @record_missed(call) }
  @attempts.remove(call)
}

pub fn Switchboard.next_deadline(self) -> MonotonicTime? { @deadlines.first()?.time }

// Removes the next deadline and returns it, if its time has come.
pub fn Switchboard.take_due(edit self, now: MonotonicTime) -> Deadline? {
  if (try @next_deadline()) > now { return none }
  @deadlines.pop_front()
}

pub fn Switchboard.expire(edit self, world: World, deadline: Deadline) {
  Deadline { time, call } = deadline
  attempt = @attempts.get(call) else return  // The call has been answered, or has ended.
  for person in attempt.tree.overdue(time) { @give_up_on(world, call, person, :no_answer) }
}

// ## Missed calls

fn Switchboard.record_missed(edit self, call: CallId) {
  attempt = @attempts.at(call)
  missed = MissedCall {
    at: attempt.placed_at,
    caller: attempt.caller.person,
    dialed: attempt.dialed,
  }

  for person, branch in attempt.tree.branches {
    if branch is :ended(:declined) { continue }
    @people.set_last_missed(person, @unsaved.add(person, missed))
  }
}

// Returns the number of the last call that the person has missed since the server started, or 0.
pub fn Switchboard.last_missed(self, person: Name) -> MissedNumber { @people.last_missed(person) }

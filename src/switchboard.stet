// Who is signed in, and the calls between them. Nothing here waits or uses a port: each method
// changes the switchboard, and leaves notices of what the devices have to be told.
part ends, freed, soundness

import shared_state { Queue, Table, Visitor }
import ./busy { BusyIndex }
import ./inbox { Inbox }
import ./memory { Load }
import ./missed { UnsavedCalls, MissedCall, MissedNumber }
import ./names { CallId, Device, DeviceId, Name, Target }
import ./protocol { Action, EndCause, Event, Message, Refusal, Reply }
import ./ringer { Stage, Notice, Outcome, Ringer }
import ./roster { Roster, Seat }
import ./state { State }
import ./tree { Branch, Reason, Tree, is_dialed }

const max_devices_per_person = 16

// What a change needs to know of things outside the switchboard.
pub data World {
  time: MonotonicTime,
  date: Moment,
  saved: Frozen<State>,
  is_stopping: Bool = false,  // whether the server has begun to shut down
  has_room_for_call: Bool = true,
}

// A call that's still ringing. Its race is in a row of the ringer's, since a change copies each row
// that it edits, and a device that comes or goes seldom changes the tree.
data Attempt { caller: Device, dialed: Target, placed_at: Moment, tree: Tree }

pub data Deadline { time: MonotonicTime, call: CallId, kind: DeadlineKind }

// What runs out: the ring time of those whom the call began to ring together, or the grace time of
// one person's end.
pub type DeadlineKind = ring | grace(away: Name)

pub type Switchboard {
  ring_time: Duration,
  grace_time: Duration,
  people: Roster,
  attempts: Table<CallId, Attempt> = Table(),
  busy: BusyIndex = BusyIndex(),
  ringer: Ringer = Ringer(),
  inboxes: Table<Name, Inbox> = Table(),       // of those who are in a connected call
  ring_deadlines: Queue<Deadline> = Queue(),   // in order, since everyone rings for the same time
  grace_deadlines: Queue<Deadline> = Queue(),  // likewise
  pub unsaved: UnsavedCalls,
}

pub fn Switchboard.new(
  people: [Name],
  ring_time: Duration,
  saved: State,
  grace_time: Duration = 0s,
) -> Switchboard {
  claim result.is_sound()

  Switchboard {
    ring_time,
    grace_time,
    people: Roster(people),
    unsaved: UnsavedCalls(saved.last_missed),
  }
}

pub fn Switchboard.visit_tables(edit self, edit visitor: Visitor) {
  proved require @is_sound()
  claim @is_sound()
  claim every person: Name { @has_same_inbox(old self, person) }

  @people.visit_tables(edit visitor)
  @attempts.visit(edit visitor)
  @busy.visit_tables(edit visitor)
  @ringer.visit_tables(edit visitor)
  @inboxes.visit_with_rows(edit visitor, Inbox.visit_tables)
  prove every person: Name {
    if @inboxes.get(person) is some(inbox) {
      (old @inboxes).get(person) is some(was)
        and inbox.said == was.said
        and inbox.held_count == was.held_count
    } else {
      (old @inboxes).get(person) is none
    }
  }

  @ring_deadlines.visit(edit visitor)
  @grace_deadlines.visit(edit visitor)
  @unsaved.visit_tables(edit visitor)
  prove every call: CallId { @origin(call) == (old self).origin(call) }
  prove every call: CallId, person: Name {
    @branch(call, person) == (old self).branch(call, person)
  }
}

// Returns what the devices have to be told, in order, since this was last called.
pub fn Switchboard.take_notices(edit self) -> List<Notice> {
  proved require @is_sound()
  claim @is_sound()

  @ringer.take_notices()
}

// ## Devices

// A device takes the place of the person's earlier one of the same name, since a phone that changes
// networks comes back before its old connection is known to be dead.
pub fn Switchboard.sign_in(edit self, world: World, person: Name, name: Name) -> Device
    fails Refusal {
  proved require @is_sound()
  claim @is_sound() and @has_kept_ends(old self)
  claim if world.is_stopping { @has_gone_no_further(old self) }

  devices = @people.devices(person)
  replaced = devices.first_where(other => other.name == name)
  if replaced is none and devices.size >= max_devices_per_person { fail Refusal.too_many_devices }

  device = @people.add_device(person, name)
  incoming = @people.incoming(person)
  for at, call in incoming {
    invariant @ringer.keeps_what_was_told(old @ringer)
    invariant every other: CallId { @ringer.is_open(other) == (old @ringer).is_open(other) }
    invariant every other: CallId, id: DeviceId {
      @ringer.stage(other, id)
        == if id == device.id and incoming[..at].has(other) {
          :ringing
        } else {
          (old @ringer).stage(other, id)
        }
    }

    @ring_device(call, device.id)
  }

  // This comes last, so that the calls that are ringing don't find the person offline.
  if replaced is some(earlier) {
    @sign_out(world, earlier)
    @ringer.say_goodbye(earlier.id, :replaced)
  }

  device
}

// Does nothing if the device has already been signed out.
pub fn Switchboard.sign_out(edit self, world: World, device: Device) {
  proved require @is_sound()
  claim @is_sound() and not @people.is_signed_in(device) and @has_kept_ends(old self)
  claim if (old self).end_of(device.person) is some(end) and (old self).is_in(device, end.call) {
    @has_dropped(old self, world, end)
  } else {
    @has_spared_others(old self, device)
  }

  claim if world.is_stopping { @has_gone_no_further(old self) }

  if not @people.has_device(device) { return }

  if @people.seat(device.person) is some(seat) {
    @sign_out_seated(world, device, seat)
  } else {
    @sign_out_unseated(world, device)
  }
}

// No call is ringing someone who has a seat, so only the seat's own call can be affected.
fn Switchboard.sign_out_seated(edit self, world: World, device: Device, seat: Seat) {
  proved require @is_sound() and @people.is_signed_in(device)
  proved require @people.seat_of(device.person) == seat
  claim @is_sound() and not @people.is_signed_in(device) and @has_kept_ends(old self)
  claim @has_gone_no_further(old self)
  claim if seat.peer is not none and (old self).is_in(device, seat.call) {
    @has_dropped(old self, world, seat)
  } else {
    @has_spared_others(old self, device)
  }

  if seat.place(device) is not :here {
    @people.remove_device(device)
  } else if seat.peer is none {
    @cancel(seat)
    @people.remove_device(device)
  } else {
    @drop_end(world, seat)
  }
}

// Each call that's ringing the person gives up on them, unless it's ringing another of their
// devices.
fn Switchboard.sign_out_unseated(edit self, world: World, device: Device) {
  proved require @is_sound() and @people.is_signed_in(device)
  proved require @people.seat_of(device.person) is none
  claim @is_sound() and not @people.is_signed_in(device) and @has_kept_ends(old self)
  claim @has_spared_others(old self, device)
  claim if world.is_stopping { @has_gone_no_further(old self) }

  person = device.person
  @people.remove_device(device)
  others = @people.devices(person)
  incoming = @people.incoming(person)
  for call in incoming {
    invariant @has_spared_others(old self, device) and @has_kept_ends(old self)
    invariant if world.is_stopping { @has_gone_no_further(old self) }
    invariant @is_sound() and Int(device.id) <= @people.sign_in_count
    invariant every other: Device { not (@people.is_signed_in(other) and other.id == device.id) }

    @ringer.stop(call, device.id, :offline)
    is_offline = not others.any(other => @ringer.is_ringing(call, other.id))
    if is_offline { @give_up_on(world, call, person, :offline) }
  }
}

// ## Requests

// `is_throttled` says that the person has used up their allowance of this kind of action.
pub fn Switchboard.act(
  edit self,
  world: World,
  device: Device,
  action: Action,
  is_throttled: Bool = false,
) -> Reply fails Refusal {
  proved require @is_sound()
  claim @is_sound()

  // **Crossed calls.** If I call someone whose call has reached me and is still ringing, then
  // unless I'm in another call, I'm connected to them in theirs.
  claim every call: CallId {
    if (old self).is_calling_back(device, action, call)
        and (old self).caller(call) is some(caller) {
      succeeds and result == :placed(call) and @connects(call, caller, device)
    }
  }

  // **Who may do what.** Only a device that a call is ringing can answer or decline it, and only
  // one that's in a call can hang up. Any other gets the same refusal whether or not there's such a
  // call.
  claim if action is :answer(call) | :decline(call) {
    if (old self).is_rung(device, call) { succeeds } else { fails :gone }
  }

  claim if action is :answer(call) and succeeds {
    (old self).caller(call) is some(caller) and @connects(call, caller, device)
  }

  claim if action is :hang_up(call) {
    if (old self).is_in(device, call) {
      succeeds and @people.seat_of(device.person) is none
    } else {
      fails :gone
    }
  }

  // A message goes to the other end of the sender's call, and nothing else is sent.
  claim if action is :say(call, text) {
    if not (old self).is_in(device, call) {
      fails :gone
    } else if (old self).end_of(device.person) is none {
      fails :not_connected
    } else if (old self).is_peer_behind(device.person, text) {
      fails :peer_behind
    } else {
      succeeds and @has_said(old self, device.person, text)
    }
  }

  // **No gap.** A TAKE gets every later message, or a refusal.
  claim if action is :take_end(call, count) {
    if (old self).take_refusal(device, call, count, is_throttled) is some(refusal) {
      fails refusal
    } else {
      succeeds
        and @has_taken(old self, device, count)
        and (old self).end_facing(device.person) is some(other)
        and result is :taken(said)
        and said == @said_to(other.device.person).size
    }
  }

  claim action is :say(_, _) | :take_end(_, _) or @has_kept_ends(old self)

  // A device wins only by answering a call that's ringing it, or by placing one that crosses it.
  claim before Switchboard.connect(_, _, call, winner) {
    winner == device
      and (action == :answer(call) and (old self).is_rung(device, call)
        or action is :call(_) and Switchboard.crossed_call returned some(call))
  }

  // **Declined calls.** One that I've declined connects me only if I dial its caller by name.
  claim before Switchboard.connect(_, _, call, _) {
    (old self).branch(call, device.person) != :ended(:declined)
      or (old self).is_calling_back(device, action, call)
  }

  // No request can answer, end or change a call that its sender is outside of. A TAKE may change
  // what the device that had the end could, and ending a connected call brings others back.
  claim if action is :take_end(_, _) and (old self).end_of(device.person) is some(end) {
    @has_spared_others(old self, end.device)
  } else if action is :hang_up(_) and succeeds and (old self).end_of(device.person) is not none {
    @has_freed(old self, world, device.person, :hung_up)
  } else {
    @has_spared_others(old self, device)
  }

  claim if fails { identical(self, old self) }
  claim if world.is_stopping { @has_gone_no_further(old self) }

  if not @people.has_device(device) { fail Refusal.gone }

  match action {
    :call(dialed) => return :placed(@place(world, device, dialed, is_throttled))
    :answer(call) => {
      @check_rings(call, device)
      @connect(world, call, device)
    }
    :decline(call) => {
      @check_rings(call, device)
      @give_up_on(world, call, device.person, :declined)
    }
    :hang_up(call) => {
      seat = @seat_or_refuse(call, device)
      if seat.peer is none { @cancel(seat) } else { @end_call(world, seat, :hung_up) }
    }
    :say(call, text) => @say(@seat_or_refuse(call, device), text)
    :take_end(call, count) => return @take_end(device, call, count, is_throttled)
    :current => return @current(device)
  }

  :done
}

// A call that's over and one that's someone else's get the same refusal, here and below.
fn Switchboard.check_rings(self, call: CallId, device: Device) fails Refusal {
  if not @ringer.is_ringing(call, device.id) { fail Refusal.gone }
}

fn Switchboard.seat_or_refuse(self, call: CallId, device: Device) -> Seat fails Refusal {
  seat = @people.seat(device.person) else fail Refusal.gone
  if seat.call != call or seat.place(device) is not :here { fail Refusal.gone }
  seat
}

// Returns the device that would be sent this one's SAY, or none if the other end is away. A device
// with no end of that call is refused with `gone` or `not_connected`, as `act` would refuse it.
pub fn Switchboard.listener_or_refuse(self, call: CallId, device: Device) -> DeviceId?
    fails Refusal {
  seat = @seat_or_refuse(call, device)
  if seat.peer is none { fail Refusal.not_connected }

  other = @other_end(seat)
  if other.is_away() { none } else { other.device.id }
}

fn Switchboard.place(
  edit self,
  world: World,
  caller: Device,
  dialed: Target,
  is_throttled: Bool,
) -> CallId fails Refusal {
  proved require @is_sound() and @people.is_signed_in(caller)
  claim @is_sound() and @has_spared_others(old self, caller) and @has_kept_ends(old self)
  claim if world.is_stopping { @has_gone_no_further(old self) }
  claim if fails { identical(self, old self) }
  claim every call: CallId {
    if (old self).is_calling_back(caller, :call(dialed), call)
        and (old self).caller(call) is some(first) {
      succeeds and result == call and @connects(call, first, caller)
    }
  }

  claim if succeeds { Tree.dial(target: dialed) called }

  // A call that there's no room for can join another, but never starts.
  claim if not world.has_room_for_call { Ringer.open_call never called }

  // A call that's placed is the one that was asked for. It crosses none that was already ringing,
  // even through groups or rules, except one that its caller has declined.
  claim if succeeds and @caller(result) is not none {
    @origin(result) == (caller, dialed) and every call: CallId {
      if (old self).caller(call) is some(first)
          and (old self).may_join(call, caller.person, dialed) {
        @branch(result, first.person) is none
      }
    }
  }

  // **Wide calls.** Whatever anyone's rules are, a call is too wide only if it has more than 250
  // dialed names, and one that's placed has reached everyone who was dialed.
  claim if fails :too_wide {
    any names: Set<Target> {
      names.size > 250 and every name in names { @dials(world.saved, caller.person, dialed, name) }
    }
  }

  claim if succeeds and @caller(result) is not none {
    every person: Name {
      if (old self).dials(world.saved, caller.person, dialed, :person(person)) {
        @branch(result, person) is not none
      }
    }
  }

  if @people.seat(caller.person) is not none { fail Refusal.in_call }
  world.saved.check_exists(dialed, name => @people.has(name))
  if dialed == :person(caller.person) { fail Refusal.self_call }

  var tree = Tree(caller.person)
  until = world.time + @ring_time
  reached = tree.dial(dialed, world.saved, person => @people.branch(person, until))

  // Joining a call rings nobody and can't be missed, so the limits below don't apply to it.
  if @crossed_call(caller.person, dialed, tree) is some(earlier) {
    @connect(world, earlier, caller)
    return earlier
  }

  if is_throttled { fail Refusal.try_later }
  to_ring = reached else fail Refusal.too_wide
  if @unsaved.is_full() or not world.has_room_for_call { fail Refusal.down }

  // The caller's connection is about to close, so this call could only be missed.
  if world.is_stopping { fail Refusal.down }

  call = @ringer.open_call()
  @busy.add(call, tree.busy())
  spec branches = tree.branches
  @attempts.put(call, Attempt { caller, dialed, placed_at: world.date, tree })
  prove @has_changed_only(old self, call) and @origin(call) == (caller, dialed)
  prove every person: Name { @branch(call, person) == branches.get(person) }
  @people.set_seat(caller.person, Seat { call, device: caller })
  @ring_people(world, call, to_ring)
  prove @is_in_step()
  prove every other: CallId {
    other == call or @caller(other) is none or @may_be_answered(other)
  }

  @fail_if_hopeless(call)
  prove @no_call_hangs()
  if @attempts.has(call) { @become_busy(world, caller.person) }
  call
}

// Two calls cross if each has reached the other's caller, and the new one then answers the earlier.
// One that the new caller has declined crosses only if they dial its caller by name. Returns the
// first call still ringing that crosses a new one, which has this caller, target and tree.
fn Switchboard.crossed_call(self, caller: Name, dialed: Target, tree: Tree) -> CallId? {
  proved require @is_sound()
  claim if result is some(call) { @crosses(call, caller, dialed, tree) }
  claim every call: CallId {
    if @crosses(call, caller, dialed, tree) { result is not none }
  }

  claim every call: CallId {
    if @crosses(call, caller, dialed, tree)
        and @caller(call) is some(first)
        and tree.starts_with(first.person) {
      result == call
    }
  }

  for person, _ in tree.branches {
    seat = @people.seat(person) else continue
    if seat.peer is not none { continue }

    branch = @attempts.at(seat.call).tree.branches.get(caller) else continue
    if branch is not :ended(:declined) or dialed == :person(person) { return seat.call }
  }

  none
}

fn Switchboard.connect(edit self, world: World, call: CallId, winner: Device) {
  proved require @is_sound()
    and @people.is_signed_in(winner)
    and @people.seat_of(winner.person) is none
  proved require @branch(call, winner.person) is not none
  claim @is_sound() and @has_spared_others(old self, winner) and @has_kept_ends(old self)
  claim if world.is_stopping { @has_gone_no_further(old self) }
  claim (old self).caller(call) is some(caller) and @connects(call, caller, winner)

  // No message of an earlier call can be taken in this one.
  claim (old self).caller(call) is some(caller)
    and @said_to(caller.person) == []
    and @said_to(winner.person) == []
  claim every other: CallId {
    @caller(other) is none or (other != call and (old self).caller(other) is not none)
  }

  caller = @attempts.at(call).caller
  prove @caller(call) == caller
  @finish(call, :answered(winner))
  @people.set_seat(caller.person, Seat { call, device: caller, peer: winner })
  @people.set_seat(winner.person, Seat { call, device: winner, peer: caller })
  @inboxes.put(caller.person, Inbox(call))
  @inboxes.put(winner.person, Inbox(call))
  prove every person: Name {
    if person == caller.person or person == winner.person {
      @said_to(person) == [] and @held_for(person) == 0
    } else {
      @has_same_inbox(old self, person)
    }
  }

  prove every person: Name {
    if (old self).end_of(person) is some(end) {
      @people.seat_of(person) == end and @has_same_inbox(old self, person)
    }
  }

  prove every other: CallId, person: Name {
    other == call or @people.is_incoming(other, person) == (old @people).is_incoming(other, person)
  }

  @become_busy(world, winner.person)
}

// Someone who has just taken a seat is busy even to the calls that are already ringing them.
fn Switchboard.become_busy(edit self, world: World, person: Name) {
  proved require @is_in_step() and @no_call_hangs()
  proved require every other: Name { other == person or @is_left_in_peace(other) }
  claim @is_sound() and @has_changed_only_ringing(old self)
  claim if world.is_stopping { @has_gone_no_further(old self) }
  claim every call: CallId {
    (old @people).is_incoming(call, person) or @has_left_alone(old self, call)
  }

  incoming = @people.incoming(person)
  for at, call in incoming {
    invariant @is_in_step() and @no_call_hangs() and @has_changed_only_ringing(old self)
    invariant @people.seat_of(person) is none
      or every done in incoming[..at] { not @people.is_incoming(done, person) }

    @give_up_on(world, call, person, :busy)
  }
}

// Ends a call that's still ringing, for the caller who has this seat. Nobody comes free from that.
fn Switchboard.cancel(edit self, seat: Seat) {
  proved require @is_sound() and @people.seat_of(seat.device.person) == seat and seat.peer is none
  claim @has_kept_ends(old self)
  claim @is_sound() and @people.has_same_devices(old @people) and @has_gone_no_further(old self)
  claim @people.seat_of(seat.device.person) is none and @has_spared_others(old self, seat.device)
  claim every call: CallId, person: Name {
    if @people.is_incoming(call, person) { (old @people).is_incoming(call, person) }
  }

  @finish(seat.call, :canceled)
}

// ## Ringing

fn Switchboard.ring_people(edit self, world: World, call: CallId, people: [Name]) {
  proved require @races_agree() and every person in people { @branch(call, person) is not none }
  claim @races_agree() and @has_same_devices_and_seats(old self) and @has_only_rung(old self)
  claim every other: CallId, name: Name {
    @people.is_incoming(other, name)
      == ((old @people).is_incoming(other, name) or (other == call and people.has(name)))
  }

  if people.is_empty() { return }

  @ring_deadlines.push_back(Deadline { time: world.time + @ring_time, call, kind: :ring })
  for at, person in people {
    invariant every other: CallId, name: Name {
      @people.is_incoming(other, name)
        == ((old @people).is_incoming(other, name) or (other == call and people[..at].has(name)))
    }

    @people.add_incoming(call, person)
    @ring_devices(call, @people.devices(person))
  }
}

fn Switchboard.ring_devices(edit self, call: CallId, devices: [Device]) {
  proved require every device in devices { @people.is_signed_in(device) }
  claim @has_advanced(old @ringer, call, devices, from: :unrung, to: :ringing)
  claim adds_only_rings(@ringer.notices, old @ringer.notices)

  for at, device in devices {
    invariant adds_only_rings(@ringer.notices, old @ringer.notices)
    invariant @has_advanced(old @ringer, call, devices[..at], from: :unrung, to: :ringing)

    @ring_device(call, device.id)
  }
}

fn Switchboard.stop_devices(edit self, call: CallId, devices: [Device], reason: Reason) {
  proved require every device in devices { @people.is_signed_in(device) }
  claim @has_advanced(old @ringer, call, devices, from: :ringing, to: :stopped)
  claim every device in devices {
    if reason is :busy and (old @ringer).stage(call, device.id) is :ringing {
      @ringer.has_stopped_as_busy(call, device.id)
    }
  }

  for at, device in devices {
    invariant every done in devices[..at] {
      if reason is :busy and (old @ringer).stage(call, done.id) is :ringing {
        @ringer.has_stopped_as_busy(call, done.id)
      }
    }

    invariant @has_advanced(old @ringer, call, devices[..at], from: :ringing, to: :stopped)

    @ringer.stop(call, device.id, reason)
  }
}

fn Switchboard.ring_device(edit self, call: CallId, device: DeviceId) {
  attempt = @attempts.at(call)
  @ringer.ring(call, device, attempt.caller.person, attempt.dialed)
}

// Stops ringing one person, and follows their rule for that. The call fails if it's left with
// nobody.
fn Switchboard.give_up_on(edit self, world: World, call: CallId, person: Name, reason: Reason) {
  proved require @is_in_step() and @no_call_hangs()
  claim @is_in_step() and @no_call_hangs() and @has_changed_only_ringing(old self)
  claim @has_changed_only(old self, call) and not @people.is_incoming(call, person)
  claim @branch(call, person) == :ended(reason)
    or any why: Reason { @has_failed(old self, call, why) }
  claim if world.is_stopping { @has_gone_no_further(old self) }
  claim if not world.is_stopping
      and world.saved.forwards_to(person, reason.condition) is some(next) {
    Switchboard.pass_on(call: call, next: next) called
  }

  @stop_person(call, person, reason)
  if not world.is_stopping and world.saved.forwards_to(person, reason.condition) is some(next) {
    @pass_on(world, call, next)
  }

  @fail_if_hopeless(call)
}

fn Switchboard.stop_person(edit self, call: CallId, person: Name, reason: Reason) {
  proved require @is_in_step()
  claim @is_in_step() and @has_changed_only_ringing(old self) and @has_changed_only(old self, call)
  claim @branch(call, person) == :ended(reason) and @has_gone_no_further(old self)

  @attempts.at_to_edit(call).tree.end_branch(person, reason)
  prove @has_changed_only(old self, call) and @origin(call) == (old self).origin(call)
  prove every name: Name {
    @branch(call, name)
      == if name == person { :ended(reason) } else { (old self).branch(call, name) }
  }

  if reason is :busy { @busy.add(call, [person]) }
  @people.remove_incoming(call, person)
  @stop_devices(call, @people.devices(person), reason)
  prove @races_agree()
  prove @stops_agree()
  prove @busy_agrees() and @trees_agree()
}

fn Switchboard.pass_on(edit self, world: World, call: CallId, next: Target) {
  proved require @is_in_step()
  claim @is_in_step() and @has_changed_only_ringing(old self) and @has_changed_only(old self, call)
  claim every person: Name {
    (old self).branch(call, person) is none
      or @branch(call, person) == (old self).branch(call, person)
  }

  claim Tree.grow(start: next) called

  until = world.time + @ring_time
  edit tree = @attempts.at_to_edit(call).tree
  to_ring = tree.grow(next, world.saved, other => @people.branch(other, until))
  @busy.add(call, tree.busy())
  prove @has_changed_only(old self, call) and @origin(call) == (old self).origin(call)
  prove every name: Name {
    if (old self).branch(call, name) is some(branch) {
      @branch(call, name) == branch and not to_ring.has(name)
    } else {
      to_ring.has(name) == (@branch(call, name) is some(:ringing(_)))
    }
  }

  @ring_people(world, call, to_ring)
}

fn Switchboard.fail_if_hopeless(edit self, call: CallId) {
  proved require @is_in_step()
  claim @is_in_step() and @has_changed_only_ringing(old self) and @has_changed_only(old self, call)
  claim if every other: CallId {
    other == call or (old self).caller(other) is none or (old self).may_be_answered(other)
  } {
    @no_call_hangs()
  }

  claim @caller(call) is not none or any reason: Reason { @has_failed(old self, call, reason) }
  claim @has_gone_no_further(old self)
  claim @caller(call) is none or (@may_be_answered(call) and identical(self, old self))

  if @attempts.at(call).tree.failure() is some(reason) { @finish(call, :failed(reason)) }
}

// Ends a call's ringing, with or without a winner, and leaves its caller without a seat.
fn Switchboard.finish(edit self, call: CallId, outcome: Outcome) {
  proved require if outcome is :answered(winner) { @branch(call, winner.person) is not none }
  proved require @is_in_step()
  claim @is_in_step() and @has_changed_only_ringing(old self) and @has_changed_only(old self, call)
  claim @caller(call) is none and @has_gone_no_further(old self)

  // A call fails only when nobody is left, and its caller is then told the most useful reason.
  proved require if outcome is :failed(reason) { @attempts.get(call)?.tree.failure() == reason }
  claim if outcome is :failed(reason) { @has_failed(old self, call, reason) }

  // **Missed calls.** A call that was answered is missed by nobody.
  claim if outcome is :answered(_) {
    identical(@unsaved, old @unsaved)
  } else {
    @has_missed(old self, call)
  }

  claim every other: CallId, person: Name {
    if @people.is_incoming(other, person) { (old @people).is_incoming(other, person) }
  }

  claim if outcome is :answered(winner) and (old self).caller(call) is some(caller) {
    @ringer.has_connected(call, caller, winner)
      and @ringer.has_connected(call, winner, caller)
      and @ringer.has_met(call, caller.id, winner)
      and @ringer.has_met(call, winner.id, caller)
  }

  caller = @attempts.at(call).caller
  prove @caller(call) == caller
  @ringer.finish(call, caller, outcome)
  ringing = @attempts.at(call).tree.ringing()
  prove every name: Name {
    ringing.has(name) == (@branch(call, name) is some(:ringing(_)))
  }

  for at, person in ringing {
    invariant @people.has_same_devices(old @people) and @people.has_same_seats(old @people)
    invariant every other: CallId, name: Name {
      @people.is_incoming(other, name)
        == ((old @people).is_incoming(other, name)
          and not (other == call and ringing[..at].has(name)))
    }

    @people.remove_incoming(call, person)
  }

  if outcome is not :answered(_) { @record_missed(call) }
  @people.set_seat(caller.person, none)
  @busy.remove(call, @attempts.at(call).tree.busy())
  @attempts.remove(call)
  prove @has_changed_only(old self, call) and @caller(call) is none
}

// ## Deadlines

pub fn Switchboard.next_deadline(self) -> MonotonicTime? {
  ring = @ring_deadlines.first()?.time else return @grace_deadlines.first()?.time
  min(ring, @grace_deadlines.first()?.time else ring)
}

// Removes the next deadline and returns it, if its time has come.
pub fn Switchboard.take_due(edit self, now: MonotonicTime) -> Deadline? {
  proved require @is_sound()
  claim @is_sound()

  time = try @next_deadline()
  if time > now { return none }

  // A call that's passed on at the same moment finds the people of one that has ended free.
  if @grace_deadlines.first()?.time == time {
    @grace_deadlines.pop_front()
  } else {
    @ring_deadlines.pop_front()
  }
}

pub fn Switchboard.expire(edit self, world: World, deadline: Deadline) {
  proved require @is_sound()
  claim @is_sound() and @has_kept_ends(old self)
  claim if world.is_stopping { @has_gone_no_further(old self) }

  // A drop's deadline ends the call if that end's time is up, and otherwise changes nothing.
  claim if deadline.kind is :grace(person) {
    if (old self).end_of(person)?.away_until is some(until) and until <= deadline.time {
      @has_freed(old self, world, person, :disconnected)
    } else {
      identical(self, old self)
    }
  }

  Deadline { time, call, kind } = deadline
  match kind {
    :grace(person) => @end_if_overdue(world, person, time)
    :ring => {
      attempt = @attempts.get(call) else return  // The call has been answered, or has ended.
      for person in attempt.tree.overdue(time) { @give_up_on(world, call, person, :no_answer) }
    }
  }
}

// ## Memory

pub fn Switchboard.load(self) -> Load {
  Load {
    ringing_call_count: @attempts.size(),
    leg_count: @ringer.leg_count,
    deadline_count: @ring_deadlines.size() + @grace_deadlines.size(),
    is_idle: @attempts.is_empty() and @inboxes.is_empty() and @unsaved.is_empty(),
  }
}

// ## Missed calls

fn Switchboard.record_missed(edit self, call: CallId) {
  claim @has_missed(old self, call)
  claim @people.has_same_devices(old @people)
    and @people.has_same_incoming(old @people)
    and @people.has_same_seats(old @people)

  attempt = @attempts.at(call)
  missed = MissedCall {
    at: attempt.placed_at,
    caller: attempt.caller.person,
    dialed: attempt.dialed,
  }

  for person, branch in attempt.tree.branches {
    invariant every name: Name, other: MissedCall {
      @unsaved.times_missed(name, other) - (old @unsaved).times_missed(name, other) == Int(
        other == missed
          and not _rest.has(name)
          and attempt.tree.branches.get(name) is some(done)
          and done is not :ended(:declined)
      )
    }

    if branch is :ended(:declined) { continue }
    @people.set_last_missed(person, @unsaved.add(person, missed))
  }
}

// Returns the number of the last call that the person has missed since the server started, or 0.
pub fn Switchboard.last_missed(self, person: Name) -> MissedNumber { @people.last_missed(person) }

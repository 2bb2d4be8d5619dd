// The two ends of a connected call. Each belongs to a person, and is on one of their devices or is
// away.
part of switchboard

// Returns the seat at the other end of a connected call.
fn Switchboard.other_end(self, seat: Seat) -> Seat {
  peer = seat.peer else panic("the call is connected")
  @people.seat(peer.person) else panic("a connected call has two seats")
}

// Every notice about a connected call is sent here, to the device that has the end at that moment.
fn Switchboard.tell_end(edit self, seat: Seat, take event: Event) {
  if not seat.is_away() { @ringer.tell(seat.device.id, event) }
}

fn Switchboard.say(edit self, seat: Seat, text: Message) fails Refusal {
  if seat.peer is none { fail Refusal.not_connected }

  other = @other_end(seat)
  listener = other.device.person
  if other.is_away() and not @inboxes.at(listener).can_hold(text) { fail Refusal.peer_behind }

  @inboxes.at_to_edit(listener).add(text, other.is_away())
  @tell_end(other, :message(seat.call, text))
}

// Ends a connected call, and tells its other end why.
fn Switchboard.end_call(edit self, seat: Seat, cause: EndCause) {
  other = @other_end(seat)
  @tell_end(other, :ended(seat.call, cause))
  for person in [seat.device.person, other.device.person] {
    @people.set_seat(person, none)
    @inboxes.remove(person)
  }
}

// Gives up the seat of a device that's being signed out, or keeps it for the grace time.
fn Switchboard.drop_end(edit self, world: World, seat: Seat) {
  if seat.peer is none or @grace_time == 0s or world.is_stopping {
    return @leave(seat, :disconnected)
  }

  person = seat.device.person
  until = world.time + @grace_time
  @tell_end(@other_end(seat), :away(seat.call))
  @people.set_seat(person, Seat { ..seat, away_until: until })
  @grace_deadlines.push_back(Deadline { time: until, call: seat.call, away: person })
}

// Does nothing if the end has been taken since, even if it has then dropped again.
fn Switchboard.end_if_overdue(edit self, person: Name, now: MonotonicTime) {
  seat = @people.seat(person) else return
  if seat.away_until is some(until) and until <= now { @end_call(seat, :disconnected) }
}

fn Switchboard.current(self, device: Device) -> Reply fails Refusal {
  seat = @people.seat(device.person) else fail Refusal.gone
  peer = seat.peer else fail Refusal.gone
  :current(seat.call, peer.person, seat.place(device))
}

// Puts the person's end of a call on this device, and sends it the messages after the first
// `count`, or with no count those that were said while it was away.
fn Switchboard.take_end(
  edit self,
  device: Device,
  call: CallId,
  count: Int?,
  is_throttled: Bool,
) -> Reply fails Refusal {
  seat = @people.seat(device.person) else fail Refusal.gone
  if seat.call != call or seat.peer is none { fail Refusal.gone }
  if seat.place(device) is :here { fail Refusal.in_call }
  if is_throttled { fail Refusal.try_later }

  inbox = @inboxes.at(device.person)
  messages = inbox.after(count else (inbox.count - inbox.held_count))
  @inboxes.at_to_edit(device.person).release()

  @tell_end(seat, :ended(call, :moved))
  mine = Seat { ..seat, device, away_until: none }
  other = Seat { ..@other_end(seat), peer: device }
  @people.set_seat(device.person, mine)
  @people.set_seat(other.device.person, other)
  @tell_end(other, :resumed(call, device))
  @tell_end(mine, :resumed(call, other.device))
  if other.is_away() { @tell_end(mine, :away(call)) }
  for text in messages { @tell_end(mine, :message(call, text)) }

  :taken(said: @inboxes.at(other.device.person).count)
}

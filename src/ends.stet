// The two ends of a connected call. Each belongs to a person, and is on one of their devices or is
// away.
part of switchboard

// Returns the seat at the other end of a connected call.
fn Switchboard.other_end(self, seat: Seat) -> Seat {
  peer = seat.peer else panic("the call is connected")
  @people.seat(peer.person) else panic("a connected call has two seats")
}

// Every notice about a connected call is sent here, to the device that has the end at that moment.
fn Switchboard.tell_end(edit self, seat: Seat, take event: Event) {
  proved require @people.seat_of(seat.device.person) == seat
    and seat.peer is some(peer)
    and (if event is :resumed(call, named) {
      call == seat.call and named == peer
    } else {
      event is :away(call) | :message(call, _) | :ended(call, _)
        and call == seat.call
        and (seat.is_away() or @ringer.has_met(call, seat.device.id, peer))
    })

  claim @ringer.notices == old @ringer.notices + notices_to(seat, event)
  claim @ringer.has_same_races(old @ringer) and @ringer.keeps_what_was_told(old @ringer)
  claim if seat.peer is some(peer) {
    seat.is_away() or @ringer.has_met(seat.call, seat.device.id, peer)
  }

  if not seat.is_away() { @ringer.tell(seat.device.id, event) }
}

fn Switchboard.say(edit self, seat: Seat, text: Message) fails Refusal {
  proved require @is_sound() and @people.seat_of(seat.device.person) == seat
  claim @is_sound() and @has_spared_others(old self, seat.device) and @has_gone_no_further(old self)
  claim if fails { identical(self, old self) }
  claim if seat.peer is none {
    fails :not_connected
  } else if (old self).is_peer_behind(seat.device.person, text) {
    fails :peer_behind
  } else {
    succeeds and @has_said(old self, seat.device.person, text)
  }

  if seat.peer is none { fail Refusal.not_connected }

  other = @other_end(seat)
  listener = other.device.person
  if other.is_away() and not @inboxes.at(listener).can_hold(text) { fail Refusal.peer_behind }

  @inboxes.at_to_edit(listener).add(text, other.is_away())
  @tell_end(other, :message(seat.call, text))
}

// Every connected call ends here. Its other end is told why, and both of its people come free.
fn Switchboard.end_call(edit self, world: World, seat: Seat, cause: EndCause) {
  proved require @is_sound() and @end_of(seat.device.person) == seat
  claim @is_sound() and @has_freed(old self, world, seat.device.person, cause)
  claim @has_kept_ends(old self) and @has_gone_no_further(old self)
  claim @people.has_same_devices(old @people)

  peer = seat.peer else panic("the call is connected")
  @remove_ends(seat, cause)
  @come_free(world, seat.device.person, peer.person)
}

fn Switchboard.remove_ends(edit self, seat: Seat, cause: EndCause) {
  proved require @is_sound() and @end_of(seat.device.person) == seat
  claim @is_sound() and @has_ended(old self, seat.device.person, cause)
  claim @has_spared_others(old self, seat.device) and @has_kept_ends(old self)
  claim @people.has_same_devices(old @people) and @people.has_same_incoming(old @people)

  other = @other_end(seat)
  @tell_end(other, :ended(seat.call, cause))
  @people.set_seat(seat.device.person, none)
  @people.set_seat(other.device.person, none)
  @inboxes.remove(seat.device.person)
  @inboxes.remove(other.device.person)
}

// Signs out the device that has this end, which is then away for the grace time. With none, or in a
// shutdown, its call ends.
fn Switchboard.drop_end(edit self, world: World, seat: Seat) {
  proved require @is_sound() and @end_of(seat.device.person) == seat and not seat.is_away()
  claim @is_sound() and not @people.is_signed_in(seat.device) and @has_kept_ends(old self)
  claim @has_dropped(old self, world, seat) and @has_gone_no_further(old self)
  claim if @gives_grace(world) { @people.has_same_incoming(old @people) }
  claim every device: Device {
    device == seat.device or @people.is_signed_in(device) == (old @people).is_signed_in(device)
  }

  // The end leaves its device first, even if the call is about to end, so that the device is gone
  // before its person comes free and can be rung.
  person = seat.device.person
  until = world.time + @grace_time
  away = Seat { ..seat, away_until: until }
  @people.set_seat(person, away)
  @people.remove_device(seat.device)
  if @grace_time == 0s or world.is_stopping { return @end_call(world, away, :disconnected) }

  @tell_end(@other_end(seat), :away(seat.call))
  @grace_deadlines.push_back(Deadline { time: until, call: seat.call, kind: :grace(person) })
}

// Does nothing if the end has been taken since, even if it has then dropped again.
fn Switchboard.end_if_overdue(edit self, world: World, person: Name, now: MonotonicTime) {
  proved require @is_sound()
  claim @is_sound() and @has_kept_ends(old self) and @has_gone_no_further(old self)
  claim if (old self).end_of(person)?.away_until is some(until) and until <= now {
    @has_freed(old self, world, person, :disconnected)
  } else {
    identical(self, old self)
  }

  seat = @people.seat(person) else return
  if seat.away_until is some(until) and until <= now { @end_call(world, seat, :disconnected) }
}

fn Switchboard.current(self, device: Device) -> Reply fails Refusal {
  seat = @people.seat(device.person) else fail Refusal.gone
  peer = seat.peer else fail Refusal.gone
  :current(seat.call, peer.person, seat.place(device))
}

// Puts the person's end of a call on this device, and sends it the messages after the first
// `count`, or with no count those that were said while it was away.
fn Switchboard.take_end(
  edit self,
  device: Device,
  call: CallId,
  count: Int?,
  is_throttled: Bool,
) -> Reply fails Refusal {
  proved require @is_sound() and @people.is_signed_in(device)
  claim @is_sound() and @has_gone_no_further(old self)
  claim if (old self).take_refusal(device, call, count, is_throttled) is some(refusal) {
    fails refusal and identical(self, old self)
  } else {
    succeeds
      and @has_taken(old self, device, count)
      and (old self).end_facing(device.person) is some(other)
      and result is :taken(said)
      and said == @said_to(other.device.person).size
  }

  claim if (old self).end_of(device.person) is some(end) {
    @has_spared_others(old self, end.device)
  }

  seat = @people.seat(device.person) else fail Refusal.gone
  if seat.call != call or seat.peer is none { fail Refusal.gone }
  if seat.place(device) is :here { fail Refusal.in_call }
  if is_throttled { fail Refusal.try_later }

  inbox = @inboxes.at(device.person)
  messages = inbox.after(count else (inbox.count - inbox.held_count))
  other = @other_end(seat)
  said = @inboxes.at(other.device.person).count
  prove said == @said_to(other.device.person).size
  prove messages == @said_to(device.person)[@skipped(device.person, count)..]

  @move_end(seat, other, device)
  @catch_up(Seat { call, device, peer: other.device }, other.is_away(), messages)
  :taken(said)
}

fn Switchboard.move_end(edit self, seat: Seat, other: Seat, device: Device) {
  proved require @is_sound() and @people.is_signed_in(device)
  proved require @end_of(device.person) == seat and @end_facing(device.person) == other
  claim @is_sound() and @has_spared_others(old self, seat.device)
  claim @people.seat_of(device.person) == Seat { call: seat.call, device, peer: other.device }
  claim @people.seat_of(other.device.person) == Seat { ..other, peer: device }
  claim @said_to(device.person) == (old self).said_to(device.person)
  claim every person: Name { person == device.person or @has_same_inbox(old self, person) }
  claim @ringer.notices
    == old @ringer.notices
      + notices_to(seat, :ended(seat.call, :moved))
      + notices_to(other, :resumed(seat.call, device))
      + [Notice { to: device.id, event: :resumed(seat.call, other.device) }]

  @tell_end(seat, :ended(seat.call, :moved))
  mine = Seat { call: seat.call, device, peer: other.device }
  theirs = Seat { ..other, peer: device }
  @people.set_seat(device.person, mine)
  @people.set_seat(other.device.person, theirs)
  @inboxes.at_to_edit(device.person).release()
  prove @held_for(device.person) == 0
    and @said_to(device.person) == (old self).said_to(device.person)
  prove every person: Name { person == device.person or @has_same_inbox(old self, person) }
  @tell_end(theirs, :resumed(seat.call, device))
  @tell_end(mine, :resumed(seat.call, other.device))
  prove @seats_agree()
}

// Tells a device that has just taken an end what it has missed.
fn Switchboard.catch_up(edit self, seat: Seat, is_peer_away: Bool, messages: [Message]) {
  proved require @is_sound() and @end_of(seat.device.person) == seat and not seat.is_away()
  spec news = if is_peer_away { notices_to(seat, :away(seat.call)) } else { [] }
  claim @is_sound()
  claim @ringer.notices
    == old @ringer.notices + news + message_notices(seat.device.id, seat.call, messages)

  if is_peer_away { @tell_end(seat, :away(seat.call)) }
  for text in messages {
    invariant @ringer.has_same_races(old @ringer) and @ringer.keeps_what_was_told(old @ringer)

    @tell_end(seat, :message(seat.call, text))
  }
}

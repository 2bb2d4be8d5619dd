// The two ends of a connected call. Each belongs to a person, and is on one of their devices.
part of switchboard

// Returns the seat at the other end of a connected call.
fn Switchboard.other_end(self, seat: Seat) -> Seat {
  peer = seat.peer else panic("the call is connected")
  @people.seat(peer.person) else panic("a connected call has two seats")
}

// Every notice about a connected call is sent here, to the device that has the end at that moment.
fn Switchboard.tell_end(edit self, seat: Seat, take event: Event) {
  @ringer.tell(seat.device.id, event)
}

fn Switchboard.say(edit self, seat: Seat, text: Message) fails Refusal {
  if seat.peer is none { fail Refusal.not_connected }

  other = @other_end(seat)
  @inboxes.at_to_edit(other.device.person).add(text)
  @tell_end(other, :message(seat.call, text))
}

// Ends a connected call, and tells its other end why.
fn Switchboard.end_call(edit self, seat: Seat, cause: EndCause) {
  other = @other_end(seat)
  @tell_end(other, :ended(seat.call, cause))
  for person in [seat.device.person, other.device.person] {
    @people.set_seat(person, none)
    @inboxes.remove(person)
  }
}

fn Switchboard.current(self, device: Device) -> Reply fails Refusal {
  seat = @people.seat(device.person) else fail Refusal.gone
  peer = seat.peer else fail Refusal.gone
  :current(seat.call, peer.person, if seat.device == device { :here } else { :elsewhere })
}

// Puts the person's end of a call on this device, and sends it the messages after the first
// `count`.
fn Switchboard.take_end(
  edit self,
  device: Device,
  call: CallId,
  count: Int?,
  is_throttled: Bool,
) -> Reply fails Refusal {
  seat = @people.seat(device.person) else fail Refusal.gone
  if seat.call != call or seat.peer is none { fail Refusal.gone }
  if seat.device == device { fail Refusal.in_call }
  if is_throttled { fail Refusal.try_later }

  inbox = @inboxes.at(device.person)
  messages = inbox.after(count else inbox.count)

  @tell_end(seat, :ended(call, :moved))
  mine = Seat { ..seat, device }
  other = Seat { ..@other_end(seat), peer: device }
  @people.set_seat(device.person, mine)
  @people.set_seat(other.device.person, other)
  @tell_end(other, :resumed(call, device))
  @tell_end(mine, :resumed(call, other.device))
  for text in messages { @tell_end(mine, :message(call, text)) }

  :taken(said: @inboxes.at(other.device.person).count)
}

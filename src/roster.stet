// Each person's devices, the calls that are ringing them, and the call that they're in.
import shared_state { Table, Visitor }
import ./missed { MissedNumber }
import ./names { CallId, Device, DeviceId, Name }
import ./protocol { Place }
import ./tree { Branch }

const max_incoming_calls = 100  // Someone who has this many calls ringing is busy.

// A person's place in a call. It has no peer while a call that they placed is still ringing, and a
// connected call has two seats.
pub data Seat {
  call: CallId,
  device: Device,                     // the one that has this end, or that had it last if it's away
  peer: Device? = none,               // the other seat's device
  away_until: MonotonicTime? = none,  // when the call ends, unless this end is taken first
}

pub fn Seat.is_away(self) -> Bool { @away_until is not none }

pub fn Seat.place(self, seen_from: Device) -> Place {
  if @is_away() { :away } else if @device == seen_from { :here } else { :elsewhere }
}

data Person {
  devices: List<Device> = [],
  seat: Box<Seat>? = none,  // Everyone has a row, and a Seat would be over half of it.
  incoming: List<CallId> = [],
  last_missed: MissedNumber = 0,
}

pub type Roster { rows: Table<Name, Person> = Table(), pub readonly sign_in_count: Int = 0 }
  claim every person: Name {
    if @rows.get(person) is some(row) {
      every device in row.devices { device.person == person }
    }
  }

  // No two devices have the same id.
  claim every device: Device {
    if @is_signed_in(device) { Int(device.id) <= @sign_in_count }
  }
  claim every one: Device, other: Device {
    if @is_signed_in(one) and @is_signed_in(other) and one.id == other.id { one == other }
  }

pub fn Roster.new(people: [Name]) -> Roster {
  claim every device: Device { not result.is_signed_in(device) }
  claim every person: Name { result.seat_of(person) is none }
  claim every call: CallId, person: Name { not result.is_incoming(call, person) }

  var rows = Table<Name, Person>()
  for name in people {
    invariant every person: Name { rows.get(person) is none or rows.get(person) == Person {} }

    rows.put(name, Person {})
  }

  Roster { rows }
}

pub fn Roster.visit_tables(edit self, edit visitor: Visitor) {
  claim @has_same_devices(old self) and @has_same_seats(old self) and @has_same_incoming(old self)

  @rows.visit(edit visitor)
}

pub fn Roster.has(self, person: Name) -> Bool {
  claim result == @knows(person)
  claim every device: Device {
    if @is_signed_in(device) and device.person == person { result }
  }

  @rows.has(person)
}

// Returns how a call that reaches this person begins, or none if there's no such person.
pub fn Roster.branch(self, person: Name, ring_until: MonotonicTime) -> Branch? {
  claim (result is not none) == @knows(person)
  claim result is not some(:ended(:declined))
  claim if result is some(:ringing(_)) { @seat_of(person) is none }
  claim every device: Device {
    if @is_signed_in(device) and device.person == person and @seat_of(person) is none {
      result == :ringing(ring_until) or @incoming_count(person) >= 100
    }
  }

  row = try @rows.get(person)
  if row.seat is not none { return :ended(:busy) }  // even if their end is away
  if row.devices.is_empty() { return :ended(:offline) }
  if row.incoming.size >= max_incoming_calls { return :ended(:busy) }
  :ringing(ring_until)
}

// ## Devices

pub fn Roster.devices(self, person: Name) -> List<Device> {
  claim every device: Device {
    result.has(device) == (device.person == person and @is_signed_in(device))
  }

  @rows.at(person).devices
}

pub fn Roster.has_device(self, device: Device) -> Bool {
  claim result == @is_signed_in(device)

  @rows.at(device.person).devices.has(device)
}

pub fn Roster.add_device(edit self, person: Name, name: Name) -> Device {
  claim result.person == person and Int(result.id) == @sign_in_count == old @sign_in_count + 1
  claim every device: Device {
    @is_signed_in(device) == ((old self).is_signed_in(device) or device == result)
  }

  claim @has_same_seats(old self) and @has_same_incoming(old self)

  device = Device { id: DeviceId(@sign_in_count + 1), person, name }
  @sign_in_count += 1
  @rows.at_to_edit(person).devices.push(device)
  device
}

pub fn Roster.remove_device(edit self, device: Device) {
  claim every other: Device {
    @is_signed_in(other) == ((old self).is_signed_in(other) and other != device)
  }

  claim @has_same_seats(old self) and @has_same_incoming(old self)

  @rows.at_to_edit(device.person).devices.retain(other => other != device)
}

// ## Calls

pub fn Roster.seat(self, person: Name) -> Seat? {
  claim result == @seat_of(person)

  @rows.at(person).seat?.value
}

pub fn Roster.set_seat(edit self, person: Name, take seat: Seat?) {
  claim every name: Name {
    @seat_of(name) == if name == person { old seat } else { (old self).seat_of(name) }
  }

  claim @has_same_devices(old self) and @has_same_incoming(old self)

  @rows.at_to_edit(person).seat = seat.map(taken => Box.of(taken))
}

// Returns the calls that are ringing the person, in the order that they began to.
pub fn Roster.incoming(self, person: Name) -> List<CallId> {
  claim every call: CallId { result.has(call) == @is_incoming(call, person) }

  @rows.at(person).incoming
}

pub fn Roster.add_incoming(edit self, call: CallId, person: Name) {
  claim every other: CallId, name: Name {
    @is_incoming(other, name)
      == ((old self).is_incoming(other, name) or (other == call and name == person))
  }

  claim every name: Name {
    @incoming_count(name) == (old self).incoming_count(name) + Int(name == person)
  }

  claim @has_same_devices(old self) and @has_same_seats(old self)

  @rows.at_to_edit(person).incoming.push(call)
}

pub fn Roster.remove_incoming(edit self, call: CallId, person: Name) {
  claim every other: CallId, name: Name {
    @is_incoming(other, name)
      == ((old self).is_incoming(other, name) and not (other == call and name == person))
  }

  claim @has_same_devices(old self) and @has_same_seats(old self)

  @rows.at_to_edit(person).incoming.retain(other => other != call)
}

// Returns the number of the last call that the person has missed since the server started, or 0.
pub fn Roster.last_missed(self, person: Name) -> MissedNumber { @rows.at(person).last_missed }

pub fn Roster.set_last_missed(edit self, person: Name, number: MissedNumber) {
  claim @has_same_devices(old self) and @has_same_seats(old self) and @has_same_incoming(old self)

  @rows.at_to_edit(person).last_missed = number
}

// ## Terms for claims

pub spec fn Roster.knows(self, person: Name) -> Bool {
  opaque
  @rows.has(person)
}

pub spec fn Roster.is_signed_in(self, device: Device) -> Bool {
  opaque
  @rows.get(device.person) is some(row) and row.devices.has(device)
}

pub spec fn Roster.seat_of(self, person: Name) -> Seat? {
  opaque
  @rows.get(person)?.seat?.value
}

pub spec fn Roster.is_incoming(self, call: CallId, person: Name) -> Bool {
  opaque
  @rows.get(person) is some(row) and row.incoming.has(call)
}

pub spec fn Roster.incoming_count(self, person: Name) -> Int {
  opaque
  @rows.get(person)?.incoming.size else 0
}

pub spec fn Roster.has_same_devices(self, earlier: Roster) -> Bool {
  @sign_in_count == earlier.sign_in_count
    and every device: Device { @is_signed_in(device) == earlier.is_signed_in(device) }
}

pub spec fn Roster.has_same_seats(self, earlier: Roster) -> Bool {
  every person: Name { @seat_of(person) == earlier.seat_of(person) }
}

pub spec fn Roster.has_same_incoming(self, earlier: Roster) -> Bool {
  every call: CallId, person: Name {
    @is_incoming(call, person) == earlier.is_incoming(call, person)
  }
}

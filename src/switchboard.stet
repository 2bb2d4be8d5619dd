// Who is signed in, and on which devices. Nothing here waits or uses a port: each method changes
// the switchboard, and leaves notices of what the devices have to be told.
import shared_state { Table, Visitor }
import ./names { Device, DeviceId, Name }
import ./protocol { Event, Refusal }

const max_devices_per_person = 16

pub data Notice { to: DeviceId, event: Event }

data Person { devices: List<Device> = [] }

pub type Switchboard {
  people: Table<Name, Person> = Table(),
  sign_in_count: Int = 0,
  notices: List<Notice> = [],
}

pub fn Switchboard.new(people: [Name]) -> Switchboard {
  var board = Switchboard {}
  for name in people { board.people.put(name, Person {}) }
  board
}

pub fn Switchboard.visit_tables(edit self, edit visitor: Visitor) { @people.visit(edit visitor) }

// Returns what the devices have to be told, in order, since this was last called.
pub fn Switchboard.take_notices(edit self) -> List<Notice> { replace(edit @notices, []) }

fn Switchboard.tell(edit self, to: DeviceId, take event: Event) {
  @notices.push(Notice { to, event })
}

// ## Devices

// A device takes the place of the person's earlier one of the same name, since a phone that changes
// networks comes back before its old connection is known to be dead.
pub fn Switchboard.sign_in(edit self, person: Name, name: Name) -> Device fails Refusal {
  devices = @people.at(person).devices
  replaced = devices.first_where(other => other.name == name)
  if replaced is none and devices.size >= max_devices_per_person { fail Refusal.too_many_devices }

  @sign_in_count += 1
  device = Device { id: DeviceId(@sign_in_count), person, name }
  @people.at_to_edit(person).devices.push(device)
  if replaced is some(earlier) {
    @sign_out(earlier)
    @tell(earlier.id, :bye(:replaced))
  }

  device
}

// Does nothing if the device has already been signed out.
pub fn Switchboard.sign_out(edit self, device: Device) {
  @people.at_to_edit(device.person).devices.retain(other => other.id != device.id)
}

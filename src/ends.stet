// The two ends of a connected call. Each belongs to a person, and is on one of their devices.
part of switchboard

fn Switchboard.current(self, device: Device) -> Reply fails Refusal {
  seat = @people.seat(device.person) else fail Refusal.gone
  peer = seat.peer else fail Refusal.gone
  :current(seat.call, peer.person, if seat.device == device { :here } else { :elsewhere })
}

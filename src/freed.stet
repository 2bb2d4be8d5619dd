// When a connected call ends, the calls that found its people busy come back to them.
part of switchboard

// Rings the two people of the call that this seat was in, for each call that counts them as busy.
// Nobody comes free from a call that was never answered.
fn Switchboard.come_free(edit self, world: World, seat: Seat) {
  peer = seat.peer else return
  if world.is_stopping { return }

  // The two lists are merged so that the calls also time out oldest first, for both people.
  calls = (@busy.calls(seat.device.person) + @busy.calls(peer.person)).sorted()
  for call in calls {
    @come_back(world, call, seat.device.person)
    @come_back(world, call, peer.person)
  }
}

// Does nothing unless the call counts the person as busy, and can now ring a device of theirs.
fn Switchboard.come_back(edit self, world: World, call: CallId, person: Name) {
  until = world.time + @ring_time
  if not @busy.has(call, person) or @people.branch(person, until) != :ringing(until) { return }

  // The call may have rung them before they became busy, and it never rings a device twice.
  if @people.devices(person).all(device => @ringer.has_rung(call, device.id)) { return }

  @attempts.at_to_edit(call).tree.ring_again(person, until)
  @busy.remove(call, [person])
  @ring_people(world, call, [person])
}

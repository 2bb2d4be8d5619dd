// When a connected call ends, the calls that found its people busy come back to them.
part of switchboard

// Rings the two people whose call has just ended, for each call that counts them as busy.
fn Switchboard.come_free(edit self, world: World, one: Name, other: Name) {
  proved require @is_sound()
  claim @is_sound() and @has_same_devices_and_seats(old self) and @has_gone_no_further(old self)
  claim adds_only_rings(@ringer.notices, old @ringer.notices)
  claim @has_only_come_back(old self, world, one, other)
  claim if not world.is_stopping
      and @people.seat_of(one) is none
      and @people.seat_of(other) is none {
    every call: CallId {
      @has_come_back(old self, call, one) and @has_come_back(old self, call, other)
    }
  }

  if world.is_stopping { return }

  // The two lists are merged so that the calls also time out oldest first, for both people.
  calls = (@busy.calls(one) + @busy.calls(other)).sorted()
  for at, call in calls {
    invariant @is_sound() and @has_same_devices_and_seats(old self) and @has_only_rung(old self)
    invariant @has_only_come_back(old self, world, one, other)
    invariant if @people.seat_of(one) is none and @people.seat_of(other) is none {
      every done in calls[..at] {
        @has_come_back(old self, done, one) and @has_come_back(old self, done, other)
      }
    }

    @come_back(world, call, one)
    @come_back(world, call, other)
  }
}

// Does nothing unless the call counts the person as busy, and can now ring a device of theirs.
fn Switchboard.come_back(edit self, world: World, call: CallId, person: Name) {
  proved require @is_sound() and not world.is_stopping
  claim @is_sound() and @has_same_devices_and_seats(old self) and @has_only_rung(old self)
  claim @has_only_come_back(old self, world, person, person)
  claim if @people.seat_of(person) is none { @has_come_back(old self, call, person) }

  until = world.time + @ring_time
  if not @busy.has(call, person) or @people.branch(person, until) != :ringing(until) { return }

  // The call may have rung them before they became busy, and it never rings a device twice.
  if @people.devices(person).all(device => @ringer.has_rung(call, device.id)) { return }

  @attempts.at_to_edit(call).tree.ring_again(person, until)
  prove @has_changed_only(old self, call) and @origin(call) == (old self).origin(call)
  prove every name: Name {
    @branch(call, name)
      == if name == person { :ringing(until) } else { (old self).branch(call, name) }
  }

  @busy.remove(call, [person])
  prove @busy_agrees() and @stops_agree()
  prove @no_calls_cross()
  @ring_people(world, call, [person])
  prove @trees_agree()
  prove @seats_agree()
  prove @is_in_step()
  prove @no_call_hangs()
}

// What's true of the switchboard between any two changes. The hub claims `is_sound`, so every
// change that a connection or the timer makes has to keep it.
part of switchboard

pub spec fn Switchboard.is_sound(self) -> Bool {
  @is_in_step() and @no_call_hangs() and every person: Name { @is_left_in_peace(person) }
}

// The tables agree with each other. This also holds between the parts of a change.
spec fn Switchboard.is_in_step(self) -> Bool {
  @races_agree() and @trees_agree() and @seats_agree()
}

// **No call hangs.** A call that hasn't been answered or ended is ringing someone.
spec fn Switchboard.no_call_hangs(self) -> Bool {
  every call: CallId { @caller(call) is none or @may_be_answered(call) }
}

// No call rings someone who is placing a call or is in one.
spec fn Switchboard.is_left_in_peace(self, person: Name) -> Bool {
  @people.seat_of(person) is none or every call: CallId { not @people.is_incoming(call, person) }
}

// **Two ends.** A seat belongs to a device that's signed in. Either its call is still ringing, or
// it and its peer have each other's seats, and have been told so.
spec fn Switchboard.seats_agree(self) -> Bool {
  every person: Name {
    if @people.seat_of(person) is some(seat) {
      seat.device.person == person
        and @people.is_signed_in(seat.device)
        and if seat.peer is some(peer) {
          peer.person != person
            and @sits(peer, seat.call, seat.device)
            and @ringer.has_connected(seat.call, seat.device, peer)
        } else {
          @caller(seat.call) == seat.device
        }
    }
  }
    and every call: CallId {
      if @caller(call) is some(caller) { @sits(caller, call, none) }
    }
}

// **Every device rings.** A call has a race for as long as it's ringing. It's ringing all of the
// devices of those who have it as an incoming call and no others, and has never rung those of
// someone whom it hasn't reached.
spec fn Switchboard.races_agree(self) -> Bool {
  every call: CallId { @ringer.is_open(call) == (@caller(call) is not none) }
    and every call: CallId, id: DeviceId {
      Int(id) <= @people.sign_in_count or @ringer.leg(call, id) is :unrung
    }
    and every call: CallId, device: Device {
      if @people.is_signed_in(device) {
        (@ringer.leg(call, device.id) is :ringing) == @people.is_incoming(call, device.person)
          and (@ringer.leg(call, device.id) is :unrung or @branch(call, device.person) is not none)
      }
    }
}

// A person's incoming calls are those whose trees are ringing them.
spec fn Switchboard.trees_agree(self) -> Bool {
  every call: CallId, person: Name {
    @people.is_incoming(call, person) == (@branch(call, person) is some(:ringing(_)))
  }
}

// ## Terms

spec fn Switchboard.sits(self, device: Device, call: CallId, peer: Device?) -> Bool {
  @people.seat_of(device.person) == Seat { call, device, peer }
}

spec fn Switchboard.may_be_answered(self, call: CallId) -> Bool {
  any person: Name { @people.is_incoming(call, person) }
}

// The caller of a call that's still ringing.
spec fn Switchboard.caller(self, call: CallId) -> Device? { caller_in(@attempts, call) }

// What has come of a person in a call that's still ringing, if it has reached them.
spec fn Switchboard.branch(self, call: CallId, person: Name) -> Branch? {
  branch_in(@attempts, call, person)
}

// These two take just the table, so that an edit of another field plainly leaves them alone.
spec fn caller_in(attempts: Table<CallId, Attempt>, call: CallId) -> Device? {
  opaque

  claim result is not none or every person: Name { branch_in(attempts, call, person) is none }

  attempts.get(call)?.caller
}

spec fn branch_in(attempts: Table<CallId, Attempt>, call: CallId, person: Name) -> Branch? {
  opaque
  (try attempts.get(call)).tree.branches.get(person)
}

spec fn Switchboard.can_ring(self, call: CallId, person: Name) -> Bool {
  @branch(call, person) is not none and every device: Device {
    if @people.is_signed_in(device) and device.person == person {
      @ringer.leg(call, device.id) is not :stopped
    }
  }
}

// Whether the races are as they were, except that these devices' legs have gone from `from` to
// `to`.
spec fn Switchboard.has_moved(
  self,
  earlier: Ringer,
  call: CallId,
  devices: [Device],
  from: Leg,
  to: Leg,
) -> Bool {
  @ringer.keeps_connections(earlier)
    and every other: CallId { @ringer.is_open(other) == earlier.is_open(other) }
    and every other: CallId, id: DeviceId {
      Int(id) <= @people.sign_in_count or @ringer.leg(other, id) == earlier.leg(other, id)
    }
    and every other: CallId, device: Device {
      if @people.is_signed_in(device) {
        was = earlier.leg(other, device.id)
        @ringer.leg(other, device.id)
          == if other == call and was == from and devices.has(device) { to } else { was }
      }
    }
}

// Whether every other call that's ringing is as it was.
spec fn Switchboard.has_changed_only(self, earlier: Switchboard, call: CallId) -> Bool {
  every other: CallId { other == call or @caller(other) == earlier.caller(other) }
    and every other: CallId, person: Name {
      other == call or @branch(other, person) == earlier.branch(other, person)
    }
}

// Whether the same devices are signed in and in the same calls.
spec fn Switchboard.has_same_places(self, earlier: Switchboard) -> Bool {
  @people.has_same_devices(earlier.people)
    and @people.has_same_seats(earlier.people)
    and @ringer.keeps_connections(earlier.ringer)
}

// Whether all that has happened is that calls have stopped ringing people, gone on to others who
// are free, or ended.
spec fn Switchboard.has_moved_on(self, earlier: Switchboard) -> Bool {
  @people.has_same_devices(earlier.people)
    and every call: CallId {
      @caller(call) is none or @caller(call) == earlier.caller(call)
    }
    and every person: Name {
      was = earlier.people.seat_of(person)
      @people.seat_of(person) == was or (@people.seat_of(person) is none and was?.peer is none)
    }
    and every call: CallId, person: Name {
      if @people.is_incoming(call, person) {
        earlier.people.is_incoming(call, person) or @people.seat_of(person) is none
      }
    }
}

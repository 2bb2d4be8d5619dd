// What's true of the switchboard between any two changes. The hub claims `is_sound`, so every
// change that a connection or the timer makes has to keep it.
part of switchboard

pub spec fn Switchboard.is_sound(self) -> Bool { @is_in_step() }

// The tables agree with each other. This also holds between the parts of a change.
spec fn Switchboard.is_in_step(self) -> Bool { @races_agree() and @trees_agree() }

// **Every device rings.** A call has a race for as long as it's ringing. It's ringing all of the
// devices of those who have it as an incoming call and no others, and has never rung those of
// someone whom it hasn't reached.
spec fn Switchboard.races_agree(self) -> Bool {
  every call: CallId { @ringer.is_open(call) == (@caller(call) is not none) }
    and every call: CallId, id: DeviceId {
      Int(id) <= @people.sign_in_count or @ringer.leg(call, id) is :unrung
    }
    and every call: CallId, device: Device {
      if @people.is_signed_in(device) {
        (@ringer.leg(call, device.id) is :ringing) == @people.is_incoming(call, device.person)
          and (@ringer.leg(call, device.id) is :unrung or @branch(call, device.person) is not none)
      }
    }
}

// A person's incoming calls are those whose trees are ringing them.
spec fn Switchboard.trees_agree(self) -> Bool {
  every call: CallId, person: Name {
    @people.is_incoming(call, person) == (@branch(call, person) is some(:ringing(_)))
  }
}

// ## Terms

// The caller of a call that's still ringing.
spec fn Switchboard.caller(self, call: CallId) -> Device? { caller_in(@attempts, call) }

// What has come of a person in a call that's still ringing, if it has reached them.
spec fn Switchboard.branch(self, call: CallId, person: Name) -> Branch? {
  branch_in(@attempts, call, person)
}

// These two take just the table, so that an edit of another field plainly leaves them alone.
spec fn caller_in(attempts: Table<CallId, Attempt>, call: CallId) -> Device? {
  opaque

  claim result is not none or every person: Name { branch_in(attempts, call, person) is none }

  attempts.get(call)?.caller
}

spec fn branch_in(attempts: Table<CallId, Attempt>, call: CallId, person: Name) -> Branch? {
  opaque
  (try attempts.get(call)).tree.branches.get(person)
}

spec fn Switchboard.can_ring(self, call: CallId, person: Name) -> Bool {
  @branch(call, person) is not none and every device: Device {
    if @people.is_signed_in(device) and device.person == person {
      @ringer.leg(call, device.id) is not :stopped
    }
  }
}

// Whether the races are as they were, except that these devices' legs have gone from `from` to
// `to`.
spec fn Switchboard.has_moved(
  self,
  earlier: Ringer,
  call: CallId,
  devices: [Device],
  from: Leg,
  to: Leg,
) -> Bool {
  every other: CallId { @ringer.is_open(other) == earlier.is_open(other) }
    and every other: CallId, id: DeviceId {
      Int(id) <= @people.sign_in_count or @ringer.leg(other, id) == earlier.leg(other, id)
    }
    and every other: CallId, device: Device {
      if @people.is_signed_in(device) {
        was = earlier.leg(other, device.id)
        @ringer.leg(other, device.id)
          == if other == call and was == from and devices.has(device) { to } else { was }
      }
    }
}

// Whether every other call that's ringing is as it was.
spec fn Switchboard.has_changed_only(self, earlier: Switchboard, call: CallId) -> Bool {
  every other: CallId { other == call or @caller(other) == earlier.caller(other) }
    and every other: CallId, person: Name {
      other == call or @branch(other, person) == earlier.branch(other, person)
    }
}

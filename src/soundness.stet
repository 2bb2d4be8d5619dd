// What's true of the switchboard between any two changes. The hub claims `is_sound`, so every
// change that a connection or the timer makes has to keep it.
part of switchboard

pub spec fn Switchboard.is_sound(self) -> Bool {
  @is_in_step() and @no_call_hangs() and every person: Name { @is_left_in_peace(person) }
}

// The tables agree with each other. This also holds between the parts of a change.
spec fn Switchboard.is_in_step(self) -> Bool {
  @races_agree()
    and @stops_agree()
    and @trees_agree()
    and @busy_agrees()
    and @seats_agree()
    and @inboxes_agree()
    and @no_calls_cross()
}

// **One call.** Two people are never both waiting on calls that they've placed to each other. A
// call has always reached the person who was dialed, which is how the second one finds the first.
spec fn Switchboard.no_calls_cross(self) -> Bool {
  every one: CallId, other: CallId {
    if @origin(one) is some((ann, anns_target)) and @origin(other) is some((bob, bobs_target)) {
      anns_target != :person(bob.person) or bobs_target != :person(ann.person)
    }
  }
    and every call: CallId {
      if @origin(call) is some((_, :person(dialed))) { @branch(call, dialed) is not none }
    }
}

// **No call hangs.** A call that hasn't been answered or ended is ringing someone.
spec fn Switchboard.no_call_hangs(self) -> Bool {
  every call: CallId { @caller(call) is none or @may_be_answered(call) }
}

// No call rings someone who is placing a call or is in one.
spec fn Switchboard.is_left_in_peace(self, person: Name) -> Bool {
  @people.seat_of(person) is none or every call: CallId { not @people.is_incoming(call, person) }
}

// **Two ends.** A person's seat is on a device of theirs that's signed in, unless it's an end of a
// connected call and is away. Either its call is still ringing, or it and its peer have each
// other's seats, and each that isn't away has been told so.
spec fn Switchboard.seats_agree(self) -> Bool {
  every person: Name {
    if @people.seat_of(person) is some(seat) {
      seat.device.person == person
        and (seat.is_away() or @people.is_signed_in(seat.device))
        and if seat.peer is some(peer) {
          peer.person != person
            and @people.seat_of(peer.person) is some(other)
            and other.call == seat.call
            and other.device == peer
            and other.peer == seat.device
            and (seat.is_away() or @ringer.has_met(seat.call, seat.device.id, peer))
        } else {
          @caller(seat.call) == seat.device
        }
    }
  }
    and every call: CallId {
      if @caller(call) is some(caller) { @sits(caller, call, none) }
    }
}

// Messages are held only for an end that's away.
spec fn Switchboard.inboxes_agree(self) -> Bool {
  every person: Name {
    @held_for(person) == 0 or @people.seat_of(person)?.away_until is not none
  }
}

// **Every device rings.** A call has a race for as long as it's ringing. It has rung all of the
// devices of those who have it as an incoming call, is ringing no others, and has never rung those
// of someone whom it hasn't reached.
spec fn Switchboard.races_agree(self) -> Bool {
  every call: CallId { @ringer.is_open(call) == (@caller(call) is not none) }
    and every call: CallId, id: DeviceId {
      Int(id) <= @people.sign_in_count or @ringer.stage(call, id) is :unrung
    }
    and every call: CallId, device: Device {
      if @people.is_signed_in(device) {
        stage = @ringer.stage(call, device.id)
        (if @people.is_incoming(call, device.person) {
          stage is not :unrung
        } else {
          stage is not :ringing
        }) and (stage is :unrung or @branch(call, device.person) is not none)
      }
    }
}

// A call that's ringing a person, or may come back to them, has stopped a device of theirs only by
// telling it `STOP busy`.
spec fn Switchboard.stops_agree(self) -> Bool {
  every call: CallId, device: Device {
    if @people.is_signed_in(device)
        and @ringer.stage(call, device.id) is :stopped
        and @branch(call, device.person) is some(:ringing(_) | :ended(:busy)) {
      @ringer.has_stopped_as_busy(call, device.id)
    }
  }
}

// A person's incoming calls are those whose trees are ringing them.
spec fn Switchboard.trees_agree(self) -> Bool {
  every call: CallId, person: Name {
    @people.is_incoming(call, person) == (@branch(call, person) is some(:ringing(_)))
  }
}

// The index lists a call for just those whom its tree counts as busy.
spec fn Switchboard.busy_agrees(self) -> Bool {
  every call: CallId, person: Name {
    @busy.lists(call, person) == (@branch(call, person) == :ended(:busy))
  }
}

// ## Terms for the rules

pub spec fn Switchboard.is_signed_in(self, device: Device) -> Bool { @people.is_signed_in(device) }

spec fn Switchboard.sits(self, device: Device, call: CallId, peer: Device?) -> Bool {
  @people.seat_of(device.person) == Seat { call, device, peer }
}

spec fn Switchboard.may_be_answered(self, call: CallId) -> Bool {
  any person: Name { @people.is_incoming(call, person) }
}

// Whether these two devices are the two ends of the call, and have each been told so.
spec fn Switchboard.connects(self, call: CallId, one: Device, other: Device) -> Bool {
  @sits(one, call, other) and @sits(other, call, one) and @ringer.has_connected(call, one, other)
}

// Whether a call that's still ringing has reached this person, who either hasn't declined it or is
// dialing its caller by name.
spec fn Switchboard.may_join(self, call: CallId, person: Name, dialed: Target) -> Bool {
  @branch(call, person) is some(branch)
    and @caller(call) is some(caller)
    and (branch is not :ended(:declined) or dialed == :person(caller.person))
}

// Whether this person may join the call, and their own tree has reached its caller.
spec fn Switchboard.crosses(self, call: CallId, person: Name, dialed: Target, tree: Tree) -> Bool {
  @may_join(call, person, dialed)
    and @caller(call) is some(caller)
    and tree.branches.has(caller.person)
}

// Whether a device that's free is dialing the caller of a call that has reached its person.
spec fn Switchboard.is_calling_back(self, device: Device, action: Action, call: CallId) -> Bool {
  @people.is_signed_in(device)
    and @people.seat_of(device.person) is none
    and @branch(call, device.person) is not none
    and @caller(call) is some(caller)
    and action == :call(:person(caller.person))
}

// Whether this is one of a call's dialed names, which exist and don't include the caller.
spec fn Switchboard.dials(self, saved: State, caller: Name, dialed: Target, name: Target) -> Bool {
  is_dialed(name, dialed, saved)
    and name != :person(caller)
    and saved.has_target(name, person => @people.has(person))
}

spec fn Switchboard.is_rung(self, device: Device, call: CallId) -> Bool {
  @people.is_signed_in(device)
    and @branch(call, device.person) is some(:ringing(_))
    and @ringer.stage(call, device.id) is not :stopped
}

// Whether the device is placing this call, or has one of its ends.
spec fn Switchboard.is_in(self, device: Device, call: CallId) -> Bool {
  @people.seat_of(device.person) is some(seat)
    and seat.call == call
    and seat.device == device
    and seat.away_until is none
}

// Whether all calls that this person has nothing to do with are as they were, and so is each
// connected call that doesn't have this device at either end.
spec fn Switchboard.has_spared_others(self, earlier: Switchboard, device: Device) -> Bool {
  every call: CallId {
    if earlier.caller(call) is some(caller)
        and caller != device
        and earlier.branch(call, device.person) is none {
      @has_left_alone(earlier, call)
    }
  }
    and every person: Name {
      if earlier.people.seat_of(person) is some(seat)
          and seat.peer is some(peer)
          and seat.device != device
          and peer != device {
        @people.seat_of(person) == seat and @has_same_inbox(earlier, person)
      }
    }
}

// Whether each person whom the call had reached, and who hadn't declined it, has gained it once as
// a missed call, and no other missed call has been added.
spec fn Switchboard.has_missed(self, earlier: Switchboard, call: CallId) -> Bool {
  attempt = earlier.attempts.get(call) else return false
  this = MissedCall { at: attempt.placed_at, caller: attempt.caller.person, dialed: attempt.dialed }
  every person: Name, missed: MissedCall {
    @unsaved.times_missed(person, missed) - earlier.unsaved.times_missed(person, missed) == Int(
      missed == this
        and attempt.tree.branches.get(person) is some(branch)
        and branch is not :ended(:declined)
    )
  }
}

// **A shutdown.** Whether no call has reached anyone new, and whoever has gained a missed call had
// already been reached by that call.
spec fn Switchboard.has_gone_no_further(self, earlier: Switchboard) -> Bool {
  every call: CallId, person: Name {
    if @branch(call, person) is not none {
      earlier.branch(call, person) is not none and @origin(call) == earlier.origin(call)
    }
  }
    and every person: Name, missed: MissedCall {
      @unsaved.times_missed(person, missed) == earlier.unsaved.times_missed(person, missed)
        or any call: CallId {
          earlier.branch(call, person) is not none
            and earlier.origin(call) is some((caller, dialed))
            and (caller.person, dialed) == (missed.caller, missed.dialed)
        }
    }
}

// Whether the caller of a call that was ringing has been told that it failed for this reason.
spec fn Switchboard.has_failed(self, earlier: Switchboard, call: CallId, reason: Reason) -> Bool {
  earlier.caller(call) is some(caller)
    and @ringer.told().has(Notice { to: caller.id, event: :failed(call, reason) })
}

// The caller of a call that's still ringing, and what they dialed.
spec fn Switchboard.origin(self, call: CallId) -> (Device, Target)? { origin_in(@attempts, call) }

spec fn Switchboard.caller(self, call: CallId) -> Device? { @origin(call)?.0 }

// What has come of a person in a call that's still ringing, if it has reached them.
spec fn Switchboard.branch(self, call: CallId, person: Name) -> Branch? {
  branch_in(@attempts, call, person)
}

// These two take just the table, so that an edit of another field plainly leaves them alone.
spec fn origin_in(attempts: Table<CallId, Attempt>, call: CallId) -> (Device, Target)? {
  opaque

  claim result is not none or every person: Name { branch_in(attempts, call, person) is none }

  attempt = try attempts.get(call)
  (attempt.caller, attempt.dialed)
}

spec fn branch_in(attempts: Table<CallId, Attempt>, call: CallId, person: Name) -> Branch? {
  opaque
  (try attempts.get(call)).tree.branches.get(person)
}

// ## Terms for connected calls

// The person's seat, if its call is connected.
spec fn Switchboard.end_of(self, person: Name) -> Seat? {
  seat = try @people.seat_of(person)
  if seat.peer is none { none } else { seat }
}

// The other seat of the person's connected call.
spec fn Switchboard.end_facing(self, person: Name) -> Seat? {
  @people.seat_of((try @people.seat_of(person)?.peer).person)
}

// What's sent when an end is told something.
spec fn notices_to(end: Seat, event: Event) -> [Notice] {
  if end.away_until is none { [Notice { to: end.device.id, event }] } else { [] }
}

spec fn message_notices(to: DeviceId, call: CallId, texts: [Message]) -> [Notice] {
  texts.map(text => Notice { to, event: :message(call, text) })
}

// Whether the text has been added to the other end's messages, and sent to it unless it's away.
// Nothing else has been sent, and no seat or other inbox has changed.
spec fn Switchboard.has_said(self, earlier: Switchboard, speaker: Name, text: Message) -> Bool {
  other = earlier.end_facing(speaker) else return false
  listener = other.device.person
  @ringer.notices == earlier.ringer.notices + notices_to(other, :message(other.call, text))
    and @said_to(listener) == earlier.said_to(listener) + [text]
    and @held_for(listener) == earlier.held_for(listener) + Int(other.away_until is not none)
    and @people.has_same_seats(earlier.people)
    and every person: Name { person == listener or @has_same_inbox(earlier, person) }
}

// Whether the end that faces this person is away, with no room for this text.
spec fn Switchboard.is_peer_behind(self, speaker: Name, text: Message) -> Bool {
  @end_facing(speaker) is some(other)
    and other.away_until is not none
    and @inboxes.get(other.device.person) is some(inbox)
    and not inbox.can_hold(text)
}

// How many messages a TAKE passes over. With no count, that's all but those that are held.
spec fn Switchboard.skipped(self, person: Name, count: Int?) -> Int {
  count else (@said_to(person).size - @held_for(person))
}

spec fn Switchboard.take_refusal(
  self,
  device: Device,
  call: CallId,
  count: Int?,
  is_throttled: Bool,
) -> Refusal? {
  if not @people.is_signed_in(device) or @end_of(device.person)?.call != call { return :gone }
  if @is_in(device, call) { return :in_call }
  if is_throttled { return :try_later }

  first = count else return none
  if not 0 <= first <= @said_to(device.person).size { return :bad_arguments }
  if @inboxes.get(device.person) is some(inbox) and inbox.size_from(first) > 65_536 {
    return :too_old
  }

  none
}

// Whether this device now has its person's end, and has been sent each message after those skipped,
// once and in order. Nothing else has been sent but the news of that.
spec fn Switchboard.has_taken(self, earlier: Switchboard, device: Device, count: Int?) -> Bool {
  had = earlier.end_of(device.person) else return false
  other = earlier.end_facing(device.person) else return false
  call = had.call
  mine = Seat { call, device, peer: other.device }
  said = earlier.said_to(device.person)
  first = earlier.skipped(device.person, count)
  @people.seat_of(device.person) == mine
    and @people.seat_of(other.device.person) == Seat { ..other, peer: device }
    and @said_to(device.person) == said
    and every person: Name { person == device.person or @has_same_inbox(earlier, person) }
    and 0 <= first <= said.size
    and @ringer.notices
      == earlier.ringer.notices
        + notices_to(had, :ended(call, :moved))
        + notices_to(other, :resumed(call, device))
        + notices_to(mine, :resumed(call, other.device))
        + (if other.away_until is none { [] } else { notices_to(mine, :away(call)) })
        + message_notices(device.id, call, said[first..])
}

// Whether the person's connected call is over, with both of its people free, and all that has been
// sent is ENDED to the other end. No other call has changed.
spec fn Switchboard.has_ended(self, earlier: Switchboard, person: Name, cause: EndCause) -> Bool {
  other = earlier.end_facing(person) else return false
  @people.seat_of(person) is none
    and @people.seat_of(other.device.person) is none
    and @ringer.notices == earlier.ringer.notices + notices_to(other, :ended(other.call, cause))
    and @has_kept_others(earlier, person, other.device.person)
    and @ringer.has_same_races(earlier.ringer)
    and every call: CallId { @has_left_alone(earlier, call) }
}

// **Dropping.** Whether this end has gone away, or else its call has ended.
spec fn Switchboard.has_dropped(self, earlier: Switchboard, world: World, end: Seat) -> Bool {
  if @gives_grace(world) {
    @has_gone_away(earlier, world, end) and @has_spared_others(earlier, end.device)
  } else {
    @has_freed(earlier, world, end.device.person, :disconnected)
  }
}

// Whether a drop leaves an end away. Otherwise it ends the call.
spec fn Switchboard.gives_grace(self, world: World) -> Bool {
  @grace_time != 0s and not world.is_stopping
}

// Whether this end is away for the grace time, and all that has been sent is AWAY to the other.
spec fn Switchboard.has_gone_away(self, earlier: Switchboard, world: World, end: Seat) -> Bool {
  person = end.device.person
  other = earlier.end_facing(person) else return false
  @people.seat_of(person) == Seat { ..end, away_until: world.time + earlier.grace_time }
    and @ringer.notices == earlier.ringer.notices + notices_to(other, :away(end.call))
}

// Whether each end of a call that's still connected has the same device and messages. One that was
// away still is, until the same time.
spec fn Switchboard.has_kept_ends(self, earlier: Switchboard) -> Bool {
  every person: Name {
    if earlier.end_of(person) is some(was) and @people.seat_of(person) is some(now) {
      now.call == was.call
        and now.device == was.device
        and now.peer == was.peer
        and (was.away_until is none or now.away_until == was.away_until)
        and @has_same_inbox(earlier, person)
    }
  }
}

spec fn Switchboard.has_same_inbox(self, earlier: Switchboard, person: Name) -> Bool {
  @said_to(person) == earlier.said_to(person) and @held_for(person) == earlier.held_for(person)
}

// Every message of the person's connected call that has been said to them.
spec fn Switchboard.said_to(self, person: Name) -> [Message] { said_in(@inboxes, person) }

// How many of those have been said since their end went away.
spec fn Switchboard.held_for(self, person: Name) -> Int { held_in(@inboxes, person) }

spec fn said_in(inboxes: Table<Name, Inbox>, person: Name) -> [Message] {
  opaque
  if inboxes.get(person) is some(inbox) { inbox.said } else { [] }
}

spec fn held_in(inboxes: Table<Name, Inbox>, person: Name) -> Int {
  opaque
  inboxes.get(person)?.held_count else 0
}

// ## Terms for coming free

// **Coming free.** Whether the person's connected call is over, and the calls that counted either
// of its people as busy have come back to them. All that has been sent is ENDED to the other end
// and then RINGs, and nobody else's seat or messages have changed.
spec fn Switchboard.has_freed(
  self,
  earlier: Switchboard,
  world: World,
  person: Name,
  cause: EndCause,
) -> Bool {
  other = earlier.end_facing(person) else return false
  peer = other.device.person
  @people.seat_of(person) is none
    and @people.seat_of(peer) is none
    and @has_kept_others(earlier, person, peer)
    and adds_only_rings(
      @ringer.notices,
      earlier.ringer.notices + notices_to(other, :ended(other.call, cause)),
    )
    and @has_only_come_back(earlier, world, person, peer)
    and (world.is_stopping or every call: CallId {
      @has_come_back(earlier, call, person) and @has_come_back(earlier, call, peer)
    })
}

spec fn Switchboard.has_kept_others(self, earlier: Switchboard, one: Name, other: Name) -> Bool {
  every person: Name {
    person == one
      or person == other
      or (@people.seat_of(person) == earlier.people.seat_of(person)
        and @has_same_inbox(earlier, person))
  }
}

// Whether the call, if it counted the person as busy, is ringing each device of theirs that it
// hadn't rung, unless they have 100 calls ringing.
spec fn Switchboard.has_come_back(self, earlier: Switchboard, call: CallId, person: Name) -> Bool {
  every device: Device {
    if @people.is_signed_in(device)
        and device.person == person
        and earlier.branch(call, person) == :ended(:busy)
        and earlier.ringer.stage(call, device.id) is :unrung {
      @ringer.stage(call, device.id) is :ringing or @people.incoming_count(person) >= 100
    }
  }
}

// **Nobody else's ringing is touched.** Whether the ringing calls are as they were, down to when
// each person's time is up, except that these two may have gone from busy to ringing for a whole
// ring time. In a shutdown they may not.
spec fn Switchboard.has_only_come_back(
  self,
  earlier: Switchboard,
  world: World,
  one: Name,
  other: Name,
) -> Bool {
  every call: CallId { @origin(call) == earlier.origin(call) }
    and every call: CallId, person: Name {
      @branch(call, person) == earlier.branch(call, person)
        or ((person == one or person == other)
          and not world.is_stopping
          and earlier.branch(call, person) == :ended(:busy)
          and @branch(call, person) == :ringing(world.time + earlier.ring_time))
    }
}

spec fn adds_only_rings(notices: [Notice], earlier: [Notice]) -> Bool {
  earlier.is_prefix_of(notices)
    and every at in earlier.size..notices.size { notices[at].event is :ring(_, _, _) }
}

// ## Terms for what the parts of a change leave alone

// Whether all that has happened to the signed-in devices is that some have begun to ring.
spec fn Switchboard.has_only_rung(self, earlier: Switchboard) -> Bool {
  adds_only_rings(@ringer.notices, earlier.ringer.notices)
    and every call: CallId, device: Device {
      if @people.is_signed_in(device) {
        was = earlier.ringer.stage(call, device.id)
        @ringer.stage(call, device.id) == was
          or (was is :unrung and @ringer.stage(call, device.id) is :ringing)
      }
    }
    and every person: Name {
      @people.incoming_count(person) >= earlier.people.incoming_count(person)
    }
}

// Whether the races are as they were, except that those of these devices that were at `from` are
// now at `to`.
spec fn Switchboard.has_advanced(
  self,
  earlier: Ringer,
  call: CallId,
  devices: [Device],
  from: Stage,
  to: Stage,
) -> Bool {
  @ringer.keeps_what_was_told(earlier)
    and every other: CallId { @ringer.is_open(other) == earlier.is_open(other) }
    and every other: CallId, id: DeviceId {
      Int(id) <= @people.sign_in_count or @ringer.stage(other, id) == earlier.stage(other, id)
    }
    and every other: CallId, device: Device {
      if @people.is_signed_in(device) {
        was = earlier.stage(other, device.id)
        @ringer.stage(other, device.id)
          == if other == call and was == from and devices.has(device) { to } else { was }
      }
    }
}

// Whether the call is as it was, with the same people ringing.
spec fn Switchboard.has_left_alone(self, earlier: Switchboard, call: CallId) -> Bool {
  @origin(call) == earlier.origin(call)
    and every person: Name { @branch(call, person) == earlier.branch(call, person) }
}

spec fn Switchboard.has_changed_only(self, earlier: Switchboard, call: CallId) -> Bool {
  every other: CallId { other == call or @has_left_alone(earlier, other) }
}

// Whether the same devices are signed in and in the same calls.
spec fn Switchboard.has_same_devices_and_seats(self, earlier: Switchboard) -> Bool {
  @people.has_same_devices(earlier.people)
    and @people.has_same_seats(earlier.people)
    and @ringer.keeps_what_was_told(earlier.ringer)
}

// Whether all that has happened is that calls have stopped ringing people, gone on to others who
// are free, or ended.
spec fn Switchboard.has_changed_only_ringing(self, earlier: Switchboard) -> Bool {
  @people.has_same_devices(earlier.people)
    and @ringer.keeps_what_was_told(earlier.ringer)
    and every call: CallId {
      @caller(call) is none or @origin(call) == earlier.origin(call)
    }
    and every person: Name {
      was = earlier.people.seat_of(person)
      @people.seat_of(person) == was or (@people.seat_of(person) is none and was?.peer is none)
    }
    and every call: CallId, person: Name {
      if @people.is_incoming(call, person) {
        earlier.people.is_incoming(call, person) or @people.seat_of(person) is none
      }
    }
}

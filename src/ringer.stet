// What devices are told. Every notice is made here, and each RING, STOP and CONNECTED comes from a
// call's race, so these claims hold whatever the switchboard asks for.
import shared_state { Table, Visitor }
import ./names { CallId, Device, DeviceId, Name, Target }
import ./protocol { Event, Farewell, StopCause }
import ./race { Race, Signal }
import ./tree { Reason }

pub data Notice { to: DeviceId, event: Event }

// How a call's ringing ends.
pub type Outcome = answered(by: Device) | canceled | failed(Reason)

fn Outcome.winner(self) -> Device? {
  if self is :answered(device) { device } else { none }
}

fn Outcome.stop_cause(self) -> StopCause {
  match self {
    :answered(_) => :answered_elsewhere
    :canceled => :canceled
    :failed(reason) => :gave_up(reason)
  }
}

pub type Ringer {
  pub readonly races: Table<CallId, Race> = Table(),  // of the calls that are still ringing
  pub readonly call_count: Int = 0,
  pub readonly leg_count: Int = 0,  // how many devices those races have rung, all told
  pub readonly notices: List<Notice> = [],
  taken: ProofOnly<List<Notice>> = proof_only([]),  // all that `take_notices` has returned
}
  // **One winner.** A call sends CONNECTED to two devices or to none, and only as its race ends.
  claim every call: CallId {
    connects(@told(), call) == 0 or (connects(@told(), call) == 2 and @is_over(call))
  }

  // A call fails at most once, and not if it was connected.
  claim every call: CallId {
    failures(@told(), call) == 0
      or (failures(@told(), call) == 1 and connects(@told(), call) == 0 and @is_over(call))
  }

  // **One ring.** No call rings a device twice.
  claim every call: CallId, device: DeviceId {
    rings(@told(), call, device) <= if Int(call) <= @call_count { 1 } else { 0 }
  }

  // **One stop.** A device is told to stop only after it has rung, and only once. If it has rung,
  // then it's still ringing, or has been told to stop, or was connected.
  claim every call: CallId, device: DeviceId {
    ended = stops(@told(), call, device) + Int(@is_ringing(call, device))
    ended == rings(@told(), call, device)
      or (ended == 0 and @is_over(call) and was_connected(@told(), call, device))
  }

  // **Two ends.** Only a device that has been told CONNECTED or RESUMED for a call is sent its
  // messages, or told that it ended or that its other end is away.
  claim only_ends_hear(@told())

  // A call that's still ringing has told its devices just what its race returned.
  claim every call: CallId {
    if @races.get(call) is some(open) { Int(call) <= @call_count and not open.is_over }
  }

  claim every call: CallId, device: DeviceId {
    if @races.get(call) is some(open) {
      rings(@told(), call, device) == race.rings(open.sent, device)
        and stops(@told(), call, device) == race.stops(open.sent, device)
    }
  }

  // Nothing that has been told is lost, or put in another order.
  claim every method {
    (old self).told().is_prefix_of(@told()) and @keeps_what_was_told(old self)
  }

pub fn Ringer.new() -> Ringer {
  claim every call: CallId { not result.is_open(call) }
  claim result.told() == []

  Ringer {}
}

pub fn Ringer.visit_tables(edit self, edit visitor: Visitor) {
  claim @has_same_races(old self)

  @races.visit_with_rows(edit visitor, Race.visit_tables)
}

// Returns what the devices have to be told, in order, since this was last called.
pub fn Ringer.take_notices(edit self) -> List<Notice> {
  claim result == old @notices and @notices == [] and @told() == (old self).told()
  claim @has_same_races(old self)

  @taken = proof_only(@taken + @notices)
  replace(edit @notices, [])
}

pub fn Ringer.is_ringing(self, call: CallId, device: DeviceId) -> Bool {
  claim result == (@stage(call, device) is :ringing)

  @races.get(call) is some(open) and open.is_ringing(device)
}

pub fn Ringer.has_rung(self, call: CallId, device: DeviceId) -> Bool {
  claim result == (@stage(call, device) is not :unrung)

  @races.get(call) is some(open) and open.has_rung(device)
}

// Starts a race, under a number that no call has had.
pub fn Ringer.open_call(edit self) -> CallId {
  claim Int(result) == old @call_count + 1 and not (old self).is_open(result)
  claim @notices == old @notices
  claim every call: CallId {
    @is_open(call) == ((old self).is_open(call) or call == result)
  }

  claim every call: CallId, device: DeviceId {
    @stage(call, device) == (old self).stage(call, device)
  }

  @call_count += 1
  @races.put(CallId(@call_count), Race())
  CallId(@call_count)
}

// Does nothing if the call has already rung this device.
pub fn Ringer.ring(edit self, call: CallId, device: DeviceId, caller: Name, dialed: Target) {
  claim @notices
    == if (old self).stage(call, device) is :unrung {
      old @notices + [Notice { to: device, event: :ring(call, caller, dialed) }]
    } else {
      old @notices
    }

  claim @has_advanced(old self, call, device, from: :unrung, to: :ringing)

  if @races.at_to_edit(call).ring(device).is_empty() { return }
  @leg_count += 1
  notice = Notice { to: device, event: :ring(call, caller, dialed) }
  proof one_more(@told(), notice)
  prove @told() + [notice] == @taken + (@notices + [notice])
  prove every other: CallId { @is_open(other) == (old self).is_open(other) }
  @notices.push(notice)
}

// Does nothing unless the call is ringing this device.
pub fn Ringer.stop(edit self, call: CallId, device: DeviceId, reason: Reason) {
  claim @notices
    == if (old self).stage(call, device) is :ringing {
      old @notices + [Notice { to: device, event: :stop(call, :gave_up(reason)) }]
    } else {
      old @notices
    }

  claim @has_advanced(old self, call, device, from: :ringing, to: :stopped)
  claim if reason is :busy and (old self).stage(call, device) is :ringing {
    @has_stopped_as_busy(call, device)
  }

  if @races.at_to_edit(call).stop(device).is_empty() { return }
  notice = Notice { to: device, event: :stop(call, :gave_up(reason)) }
  proof one_more(@told(), notice)
  prove @told() + [notice] == @taken + (@notices + [notice])
  prove every other: CallId { @is_open(other) == (old self).is_open(other) }
  @notices.push(notice)
}

// Ends a call's race. Nothing else removes one, so none is dropped while a device is ringing.
pub fn Ringer.finish(edit self, call: CallId, caller: Device, outcome: Outcome) {
  claim (old self).is_open(call)
  claim every other: CallId {
    @is_open(other) == ((old self).is_open(other) and other != call)
  }

  claim every other: CallId, device: DeviceId {
    other == call or @stage(other, device) == (old self).stage(other, device)
  }

  claim if outcome is :answered(winner) {
    @has_connected(call, caller, winner) and @has_connected(call, winner, caller)
  }

  claim if outcome is :answered(winner) {
    @has_met(call, caller.id, winner) and @has_met(call, winner.id, caller)
  }

  claim if outcome is :failed(reason) {
    @told().has(Notice { to: caller.id, event: :failed(call, reason) })
  }

  signals = @races.at_to_edit(call).finish(outcome.winner()?.id)
  @leg_count -= @races.at(call).leg_count()
  @races.remove(call)
  added = last_notices(signals, call, caller, outcome)
  proof counts_add_up(@told(), added)
  @notices.extend(added)
  prove @told() == (old self).told() + added
  prove if outcome is :answered(winner) { was_connected(@told(), call, winner.id) }
}

// Puts the signals that end a race into words, and tells the caller what came of it.
fn last_notices(signals: [Signal], call: CallId, caller: Device, outcome: Outcome) -> List<Notice> {
  proved require signals.count(signal => signal is :connect(_)) == Int(outcome is :answered(_))
  proved require if outcome is :answered(winner) { signals.has(:connect(winner.id)) }
  claim every other: CallId, device: DeviceId {
    rings(result, other, device) == 0
      and stops(result, other, device)
        == if other == call { race.stops(signals, device) } else { 0 }
  }

  claim every other: CallId {
    failures(result, other) == Int(other == call and outcome is :failed(_))
      and connects(result, other) == if other == call and outcome is :answered(_) { 2 } else { 0 }
  }

  claim every notice in result {
    notice.event is :stop(_, _) | :connected(_, _) | :failed(_, _)
  }

  claim if outcome is :answered(winner) { connects_both(result, call, caller, winner) }
  claim if outcome is :failed(reason) {
    result.has(Notice { to: caller.id, event: :failed(call, reason) })
  }

  var notices = signals.map(signal => match signal {
    :stop(device) => Notice { to: device, event: :stop(call, outcome.stop_cause()) }
    :connect(device) => Notice { to: device, event: :connected(call, caller) }
    :ring(_) => panic("a race that ends rings nobody")
  })

  match outcome {
    :answered(winner) => notices.push(Notice { to: caller.id, event: :connected(call, winner) })
    :failed(reason) => notices.push(Notice { to: caller.id, event: :failed(call, reason) })
    :canceled => {}
  }

  notices
}

// Sends a notice about a connected call.
pub fn Ringer.tell(edit self, to: DeviceId, take event: Event) {
  require event is :away(_) | :resumed(_, _) | :message(_, _) | :ended(_, _)
  proved require if event is :away(call) | :message(call, _) | :ended(call, _) {
    any peer: Device { @has_met(call, to, peer) }
  }

  claim @notices == old @notices + [Notice { to, event }] and @has_same_races(old self)
  claim if event is :resumed(call, peer) { @has_met(call, to, peer) }

  proof one_more(@told(), Notice { to, event })
  @notices.push(Notice { to, event })
}

pub fn Ringer.say_goodbye(edit self, to: DeviceId, farewell: Farewell) {
  claim @notices == old @notices + [Notice { to, event: :bye(farewell) }]
  claim @has_same_races(old self)

  notice = Notice { to, event: :bye(farewell) }
  proof one_more(@told(), notice)
  @notices.push(notice)
}

// ## Terms for claims

// Every notice so far, in order.
pub spec fn Ringer.told(self) -> [Notice] { @taken + @notices }

pub spec fn Ringer.is_open(self, call: CallId) -> Bool {
  opaque
  @races.has(call)
}

spec fn Ringer.is_over(self, call: CallId) -> Bool {
  Int(call) <= @call_count and not @is_open(call)
}

// How far a device has got in a call that's still ringing.
pub type Stage = unrung | ringing | stopped

pub spec fn Ringer.stage(self, call: CallId, device: DeviceId) -> Stage {
  opaque
  open = @races.get(call) else return :unrung
  if open.is_ringing(device) { return :ringing }
  if race.rings(open.sent, device) > 0 { :stopped } else { :unrung }
}

pub spec fn Ringer.has_same_races(self, earlier: Ringer) -> Bool {
  every call: CallId { @is_open(call) == earlier.is_open(call) }
    and every call: CallId, device: DeviceId { @stage(call, device) == earlier.stage(call, device) }
}

// Whether the races are as they were, except that this device is at `to` if it was at `from`.
pub spec fn Ringer.has_advanced(
  self,
  earlier: Ringer,
  call: CallId,
  device: DeviceId,
  from: Stage,
  to: Stage,
) -> Bool {
  every other: CallId { @is_open(other) == earlier.is_open(other) }
    and every other: CallId, id: DeviceId {
      was = earlier.stage(other, id)
      @stage(other, id) == if other == call and id == device and was == from { to } else { was }
    }
}

// Whether each of these devices has been told that it's connected to the other.
pub spec fn Ringer.has_connected(self, call: CallId, one: Device, other: Device) -> Bool {
  opaque
  connects_both(@told(), call, one, other)
}

// Whether a device has been told, by CONNECTED or RESUMED, that this peer has the call's other end.
pub spec fn Ringer.has_met(self, call: CallId, to: DeviceId, peer: Device) -> Bool {
  opaque
  @told().has(Notice { to, event: :connected(call, peer) })
    or @told().has(Notice { to, event: :resumed(call, peer) })
}

pub spec fn Ringer.has_stopped_as_busy(self, call: CallId, to: DeviceId) -> Bool {
  opaque
  @told().has(Notice { to, event: :stop(call, :gave_up(:busy)) })
}

// Whether each of the three terms above that held earlier still does.
pub spec fn Ringer.keeps_what_was_told(self, earlier: Ringer) -> Bool {
  every call: CallId, one: Device, other: Device {
    if earlier.has_connected(call, one, other) { @has_connected(call, one, other) }
  }
    and every call: CallId, to: DeviceId, peer: Device {
      if earlier.has_met(call, to, peer) { @has_met(call, to, peer) }
    }
    and every call: CallId, to: DeviceId {
      if earlier.has_stopped_as_busy(call, to) { @has_stopped_as_busy(call, to) }
    }
}

spec fn connects_both(told: [Notice], call: CallId, one: Device, other: Device) -> Bool {
  told.has(Notice { to: one.id, event: :connected(call, other) })
    and told.has(Notice { to: other.id, event: :connected(call, one) })
}

spec fn rings(told: [Notice], call: CallId, device: DeviceId) -> Int {
  opaque
  told.count(notice => notice.to == device and notice.event is :ring(id, _, _) and id == call)
}

spec fn stops(told: [Notice], call: CallId, device: DeviceId) -> Int {
  opaque
  told.count(notice => notice.to == device and notice.event is :stop(id, _) and id == call)
}

spec fn connects(told: [Notice], call: CallId) -> Int {
  opaque
  told.count(notice => notice.event is :connected(id, _) and id == call)
}

spec fn failures(told: [Notice], call: CallId) -> Int {
  opaque
  told.count(notice => notice.event is :failed(id, _) and id == call)
}

spec fn was_connected(told: [Notice], call: CallId, device: DeviceId) -> Bool {
  opaque
  any notice in told {
    notice.to == device and notice.event is :connected(id, _) and id == call
  }
}

spec fn has_joined(told: [Notice], call: CallId, device: DeviceId) -> Bool {
  opaque
  any notice in told {
    notice.to == device and notice.event is :connected(id, _) | :resumed(id, _) and id == call
  }
}

spec fn only_ends_hear(told: [Notice]) -> Bool {
  opaque
  every notice in told {
    if notice.event is :away(call) | :message(call, _) | :ended(call, _) {
      has_joined(told, call, notice.to)
    }
  }
}

// What one more notice does to each count.
proof fn one_more(told: [Notice], notice: Notice) {
  spec now = told + [notice]
  claim every call: CallId, device: DeviceId {
    rings(now, call, device)
        == rings(told, call, device)
          + Int(notice.to == device and notice.event is :ring(id, _, _) and id == call)
      and stops(now, call, device)
        == stops(told, call, device)
          + Int(notice.to == device and notice.event is :stop(id, _) and id == call)
      and if was_connected(told, call, device) { was_connected(now, call, device) }
  }

  claim every call: CallId {
    connects(now, call)
        == connects(told, call) + Int(notice.event is :connected(id, _) and id == call)
      and failures(now, call)
        == failures(told, call) + Int(notice.event is :failed(id, _) and id == call)
  }

  claim if only_ends_hear(told)
      and (if notice.event is :away(call) | :message(call, _) | :ended(call, _) {
        has_joined(told, call, notice.to)
      }) {
    only_ends_hear(now)
  }
}

proof fn counts_add_up(told: [Notice], added: [Notice]) {
  claim every call: CallId, device: DeviceId {
    rings(told + added, call, device) == rings(told, call, device) + rings(added, call, device)
      and stops(told + added, call, device)
        == stops(told, call, device) + stops(added, call, device)
  }

  claim every call: CallId {
    connects(told + added, call) == connects(told, call) + connects(added, call)
      and failures(told + added, call) == failures(told, call) + failures(added, call)
  }

  claim every call: CallId, device: DeviceId {
    if was_connected(told, call, device) { was_connected(told + added, call, device) }
  }

  claim if only_ends_hear(told)
      and every notice in added { notice.event is not :away(_) | :message(_, _) | :ended(_, _) } {
    only_ends_hear(told + added)
  }
}

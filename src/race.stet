// The race among the devices of one call. Only this module decides that a device rings, stops or
// wins, and each method returns the signals that its caller has to send for that.
//
// `must not panic` would refuse the guard inside the library's `Table.put`, so each function here
// claims `never panics` for itself. Give a new one that claim too.
must only panic explicitly

import shared_state { Table, Visitor }
import ./names { DeviceId }

pub type Signal = ring(DeviceId) | stop(DeviceId) | connect(DeviceId)

// How far a device that has rung has got.
type Leg = ringing | stopped | won

pub type Race {
  // A call may ring thousands of devices, and a Map would be copied for each that comes or goes.
  legs: Table<DeviceId, Leg> = Table(),
  pub readonly is_over: Bool = false,
  // all that the methods have returned
  pub readonly sent: ProofOnly<List<Signal>> = proof_only([]),
}
  // **One winner.** At most one device is connected, and none while the race is on.
  claim @sent.count(signal => signal is :connect(_)) <= if @is_over { 1 } else { 0 }

  // **One ring.** No device rings twice.
  claim every device: DeviceId {
    rings(@sent, device) == if @legs.has(device) { 1 } else { 0 }
  }

  // **One stop.** No device is told twice to stop, or told to without having rung.
  claim every device: DeviceId {
    stops(@sent, device) == if @legs.get(device) == :stopped { 1 } else { 0 }
  }

  claim every device: DeviceId { @legs.get(device) != :won or @sent.has(:connect(device)) }
  claim every device: DeviceId { not (@is_over and @legs.get(device) == :ringing) }

pub spec fn rings(signals: [Signal], device: DeviceId) -> Int {
  signals.count(signal => signal == :ring(device))
}

pub spec fn stops(signals: [Signal], device: DeviceId) -> Int {
  signals.count(signal => signal == :stop(device))
}

// Once a race is over, nobody is left ringing: each device that rang and didn't win has been told
// to stop exactly once.
pub proof fn every_loser_is_stopped_once(race: Race, device: DeviceId) {
  require race.is_over and race.sent.has(:ring(device)) and not race.sent.has(:connect(device))

  claim stops(race.sent, device) == 1
}

pub fn Race.new() -> Race {
  claim never panics

  Race {}
}

pub fn Race.visit_tables(edit self, edit visitor: Visitor) {
  claim never panics
  claim @sent == old @sent and @is_over == old @is_over

  @legs.visit(edit visitor)
}

pub fn Race.is_ringing(self, device: DeviceId) -> Bool {
  claim never panics
  claim result == (rings(@sent, device) > stops(@sent, device) and not @is_over)

  @legs.get(device) == :ringing
}

pub fn Race.has_rung(self, device: DeviceId) -> Bool {
  claim never panics
  claim result == (rings(@sent, device) > 0)

  @legs.has(device)
}

pub fn Race.leg_count(self) -> Int {
  claim never panics

  @legs.size()
}

pub fn Race.ring(edit self, device: DeviceId) -> List<Signal> {
  claim never panics except [Table.put]
  claim @sent == old @sent + result and @is_over == old @is_over
  claim result == if @is_over or rings(old @sent, device) > 0 { [] } else { [:ring(device)] }

  if @is_over or @legs.has(device) { return [] }
  @legs.put(device, :ringing)
  @sent = proof_only(@sent + [:ring(device)])
  [:ring(device)]
}

pub fn Race.stop(edit self, device: DeviceId) -> List<Signal> {
  claim never panics
  claim @sent == old @sent + result and @is_over == old @is_over
  claim result == if (old self).is_ringing(device) { [:stop(device)] } else { [] }

  if not @is_ringing(device) { return [] }
  @legs.at_to_edit(device) = :stopped
  @sent = proof_only(@sent + [:stop(device)])
  [:stop(device)]
}

// Ends the race, unless it's already over. The winner needn't be ringing, since a device can also
// win by calling the caller back.
pub fn Race.finish(edit self, winner: DeviceId?) -> List<Signal> {
  claim never panics
  claim @sent == old @sent + result and @is_over
  claim if old @is_over { result == [] }

  // The first to finish the race is the one that's connected, and it isn't told to stop.
  claim every device: DeviceId {
    result.has(:connect(device)) == (winner == device and not old @is_over)
  }

  claim result.count(signal => signal is :connect(_))
    == Int(winner is not none and not old @is_over)
  claim if winner is some(device) { not result.has(:stop(device)) }

  // Every other device that was ringing is told to stop.
  claim every device: DeviceId {
    stops(result, device) == Int((old self).is_ringing(device) and winner != device)
  }

  if @is_over { return [] }

  var signals = List<Signal>()
  devices = @legs.keys().sorted()
  for at, device in devices {
    invariant not @is_over and @sent == old @sent + signals
    invariant every other: DeviceId {
      stops(signals, other) + Int(@is_ringing(other)) == Int((old self).is_ringing(other))
    }

    invariant every signal in signals { signal is :stop(loser) and winner != loser }
    invariant every other: DeviceId {
      @legs.get(other) != :ringing or winner == other or devices[at..].has(other)
    }

    if winner != device { signals.extend(@stop(device)) }
  }

  @is_over = true
  if winner is some(device) {
    if @legs.get(device) == :ringing { @legs.at_to_edit(device) = :won }
    @sent = proof_only(@sent + [:connect(device)])
    signals.push(:connect(device))
  }

  signals
}

// Fills the built server's memory with missed calls to teams that are offline, and makes room
// again.
import net
import tasks
import ./client { Client, check_on_time, connect, save_tokens, sign_in, with_server }

pub data Plan { memory: Setting, team_count: Size, cleared_count: Size, ring_seconds: Int }

const pair_count = 10
const anns_call = pair_count + 1  // The pairs' calls take the numbers before it.

fn long_name(name: Str) -> Text { name.pad_end(16, 'x') }

pub fn members_of(team: Int) -> List<Text> { List.filled_by(246, i => long_name("t{team}m{i}")) }

fn callers_of(team: Int) -> List<Text> { List.filled_by(2, i => long_name("t{team}c{i}")) }

const offline = List.filled_by(99, i => "o{i}")

// Calls each team 200 times, and returns how many of each team's calls were accepted.
fn call_teams(edit callers: List<Client>, targets: [Text]) -> List<Int> {
  var accepted = List.filled(targets.size, 0)
  for team, target in targets {
    for i in 0..200 {
      accepted[team] += Int(callers[2 * team + i % 2].offer("CALL {target}"))
      _ = tasks.sleep(3ms)
    }
  }

  if accepted.first() != 200 or accepted.last() == 200 { panic("these were accepted: {accepted}") }
  accepted
}

fn talk_and_drop(edit pairs: List<(Client, Client)>) {
  var left = List<Client>()
  start = Clock.monotonic()
  for i in 0..pairs.size {
    pairs[i].0.ask("SAY {i + 1} hi", "OK")
    pairs[i].1.hear("MESSAGE {i + 1} hi")
  }

  for pair in take replace(edit pairs, []) { left.push(take pair.0) }
  for i in 0..left.size { left[i].hear("AWAY {i + 1}") }
  for i in 0..left.size {
    left[i].hear("ENDED {i + 1} disconnected")
    check_on_time(start, 2)
  }
}

// Ann calls Bob and 99 others, and returns the two of them once Bob is ringing.
fn ring_bob(port: net.Port) -> (Client, Client) {
  var ann = sign_in(port, "ann"), bob = sign_in(port, "bob")
  ann.ask("GROUP many bob {offline.join(" ")}", "OK")
  ann.ask("CALL ann/many", "OK {anns_call}")
  bob.hear("RING {anns_call} ann ann/many")
  (ann, bob)
}

fn hear_time_out(phones: (Client, Client), start: MonotonicTime, ring_seconds: Int) {
  phones.1.hear_only("STOP {anns_call} no_answer")
  phones.0.hear_only("FAILED {anns_call} no_answer")
  check_on_time(start, ring_seconds)
}

fn check_missed(port: net.Port, person: Str, expected: Int) {
  var phone = sign_in(port, person)
  count = phone.missed_count()
  if count != expected {
    panic("{person} has {count} missed calls, and not {expected}")
  }
}

fn make_room(port: net.Port, team_count: Size) {
  for team in 0..team_count {
    _ = tasks.map(members_of(team), max_tasks: 8, person => {
      var phone = sign_in(port, person)
      phone.ask("CLEAR 999999999", "OK")
    })
  }

  var cat = sign_in(port, "cat")
  start = Clock.monotonic()
  while not cat.offer("CALL b0") {
    if Clock.monotonic() - start > 10s { panic("there's still no room for a call") }
    _ = tasks.sleep(200ms)
  }

  if not cat.next_line().ends_with(" offline") { panic("someone who dropped wasn't offline") }
}

// Returns how many calls each team has missed.
fn fill(port: net.Port, plan: Plan) -> List<Int> {
  var pairs = List.filled_by(pair_count, i => connect(port, "a{i}", "b{i}", i + 1))
  var callers = List<Client>(), targets = List<Text>()
  for team in 0..plan.team_count {
    for person in callers_of(team) { callers.push(sign_in(port, person)) }
    targets.push(callers[2 * team].make_team(callers_of(team)[0], members_of(team)))
  }

  start = Clock.monotonic()
  phones = ring_bob(port)
  (accepted, _) = tasks.all(
    () => {
      counts = call_teams(edit callers, targets)
      talk_and_drop(edit pairs)
      counts
    },
    () => hear_time_out(phones, start, plan.ring_seconds),
  )

  accepted
}

pub fn fill_and_clear(port: net.Port, plan: Plan) {
  teams = List.filled_by(plan.team_count, team => members_of(team) + callers_of(team))
  pairs = List.filled_by(pair_count, i => ["a{i}", "b{i}"]).flat_map(pair => copy pair[..])
  save_tokens(teams.flat_map(team => team) + pairs + offline + ["ann", "bob", "cat"])

  var accepted = List<Int>()
  _ = with_server(port, plan.ring_seconds, grace_seconds: 2, memory: plan.memory, work: () => {
    accepted = fill(port, plan)
    for team, count in accepted { check_missed(port, members_of(team)[team], count) }

    make_room(port, plan.cleared_count)
    []
  })

  _ = with_server(port, plan.ring_seconds, memory: plan.memory, work: () => {
    check_missed(port, "bob", 1)
    for team, count in accepted {
      for person in members_of(team) {
        check_missed(port, person, if team < plan.cleared_count { 0 } else { count })
      }
    }

    []
  })
}

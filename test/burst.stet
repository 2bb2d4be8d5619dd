// Sends the built server a burst of the widest calls, at the smallest memory limit.
import tasks
import ./client { connect, save_tokens, sign_in, with_server }
import ./teams

const callers = List.filled_by(12, i => "c{i}")

fn main() {
  port = client.free_port()
  members = teams.members_of(0)
  save_tokens(members + callers + ["ann", "bob"])
  _ = with_server(port, ring_seconds: 30, memory: "64M", work: () => {
    var pair = connect(port, "ann", "bob", 1), phones = callers.map(person => sign_in(port, person))
    team = phones[0].make_team(callers[0], members)
    for phone in phones { phone.send(List.filled(120, "CALL {team}").join("\n")) }
    for edit phone in phones {
      for _ in 0..120 { _ = phone.was_accepted() }
    }

    _ = tasks.sleep(2s)
    pair.0.ask("SAY 1 hi", "OK")
    pair.1.hear("MESSAGE 1 hi")
    phones
  })
}

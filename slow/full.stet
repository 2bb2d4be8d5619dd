// Fills 128M with missed calls to 40 teams, which takes about a minute. Run it in an empty folder,
// with the built server's path in PROGRAM and a free port in PORT.
import /test/client
import /test/teams { Plan }

fn main() {
  teams.fill_and_clear(client.free_port(), Plan {
    memory: "128M",
    team_count: 40,
    cleared_count: 10,
    ring_seconds: 45,
  })
}

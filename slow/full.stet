// Fills 128M with missed calls to 40 teams, which takes about a minute. Run it in an empty folder,
// with the built server's path in PROGRAM and a free port in PORT.
import settings
import /test/teams { Plan }

fn main() {
  port = settings.port("PORT") else panic("PORT isn't set")
  teams.fill_and_clear(port, Plan {
    memory: "128M",
    team_count: 40,
    cleared_count: 10,
    ring_seconds: 45,
  })
}

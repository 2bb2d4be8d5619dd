// Fills the smallest memory limit with missed calls. slow/full.stet does the same at twice the
// size.
import settings
import ./teams { Plan }

fn main() {
  port = settings.port("PORT") else panic("PORT isn't set")
  teams.fill_and_clear(port, Plan {
    memory: "64M",
    team_count: 16,
    cleared_count: 4,
    ring_seconds: 20,
  })
}

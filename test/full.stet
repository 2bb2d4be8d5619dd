// Fills the smallest memory limit with missed calls. slow/full.stet does the same at twice the
// size.
import ./client
import ./teams { Plan }

fn main() {
  teams.fill_and_clear(client.free_port(), Plan {
    memory: "64M",
    team_count: 16,
    cleared_count: 4,
    ring_seconds: 20,
  })
}

// Decides whether there's room for new work. At three quarters of the memory limit, a change that
// adds a row panics and a task that needs much memory is stopped, even if it's ending a call. So
// new work is refused well before that, and what has been accepted has the rest.
import runtime
import serving

// The room between the shares below is too little with less than this.
pub const min_limit = 64 << 20

// Each kind of work is accepted until this much of the limit is taken. Calls stop first, so that
// the missed calls which they leave can't stop the others.
pub table Work | percent: Int {
  calling      | 50  // CALL, GROUP and FORWARD
  talking      | 65  // SAY and GROUPS
  signing_in   | 70
}

pub fn limit() -> Int { runtime.read(:memory_limit) else Int.max_value() }

// `promised` is how many more bytes the work that has been accepted may yet need.
pub fn has_room(work: Work, promised: Int) -> Bool {
  // The first counts the connections' own memory too, but is from an earlier sample.
  in_use = max(runtime.read(:memory) else 0, runtime.read(:memory_long_lived) else 0)
  in_use + promised < limit() / 100 * work.percent
}

// Whether a few more rows can be added to the shared state, with 256 KiB to spare.
pub fn has_room_for_rows() -> Bool { not serving.lasts_past(75, pages: 64) }

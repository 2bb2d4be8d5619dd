// Decides what there's room for, from the process's memory and the hub's `Load`. Near the memory
// limit, a change may panic and a task that needs much memory is stopped, even if it's ending a
// call. So new work is refused well before that, and what has been accepted has the rest.
import runtime
import serving

// The room between the shares below is too little with less than this.
pub const min_limit = 64 << 20

pub fn limit() -> Int { runtime.read(:memory_limit) else Int.max_value() }

// ## What has been promised

// The work that has been accepted, and may need more memory before it's done.
pub data Load {
  ringing_call_count: Int,
  leg_count: Int,  // how many devices those calls have rung, all told
  deadline_count: Int,
  is_idle: Bool,         // whether there's no call to end, and none to save
  unsent_size: Int = 0,  // of all of the outboxes together
}

// A ringing call may yet reach 250 people and be missed by them all, and a change makes its rows
// twice over.
const bytes_per_ringing_call = 256 << 10

// These are in tables that may double.
const bytes_per_leg_or_deadline = 128

// One call may add to every outbox, and a change copies each that it edits up to this many times.
const outbox_copies = 4

// Returns how many more bytes that work may need, at the most.
pub fn Load.promised_size(self) -> Int {
  @ringing_call_count * bytes_per_ringing_call
    + (@leg_count + @deadline_count) * bytes_per_leg_or_deadline
    + @unsent_size * outbox_copies
}

// Whether less than this share of the limit is in use or promised.
fn is_below(percent: Int, load: Load) -> Bool {
  // The first counts the connections' own memory too, but is from an earlier sample.
  in_use = max(runtime.read(:memory) else 0, runtime.read(:memory_long_lived) else 0)
  in_use + load.promised_size() < limit() / 100 * percent
}

// ## New work

// Each kind of work is accepted until this much of the limit is taken. Calls stop first, so that
// the missed calls which they leave can't stop the others.
pub table Work | percent: Int {
  calling      | 50  // CALL, GROUP and FORWARD
  talking      | 65  // SAY and GROUPS
}

const new_device_percent = 70

// Past this, the runtime panics in a change that adds a row.
const row_limit_percent = 75

const pages_for_signing_in = 64  // of 4 KiB each

pub fn has_room(work: Work, load: Load) -> Bool { is_below(work.percent, load) }

// With no call to keep room for, people can sign in to CLEAR a store that was too full at startup.
pub fn has_room_for_device(load: Load) -> Bool {
  is_below(new_device_percent, load)
    or (load.is_idle and not serving.lasts_past(row_limit_percent, pages: pages_for_signing_in))
}

// ## Work that has been accepted

const held_replies_percent = 50
const nearly_full_percent = 70

const save_share = 32               // A save gets one part in this many of the limit.
const bytes_per_saved_call = 2_048  // at the most, while the save runs
const max_calls_per_save = 5_000

// A connection holds up to 64 KB of replies for a device that sends requests without reading.
pub fn can_hold_replies(load: Load) -> Bool { is_below(held_replies_percent, load) }

// Whether `row_limit_percent` is so near that a change or a save may be stopped.
pub fn is_nearly_full(load: Load) -> Bool { not is_below(nearly_full_percent, load) }

// Returns how many missed calls may be saved in one change.
pub fn calls_per_save() -> Size {
  (limit() / save_share / bytes_per_saved_call).clamp(1, max_calls_per_save)
}

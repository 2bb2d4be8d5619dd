// Missed calls on their way to the disk. They wait here so that ending a call never waits for a
// write, and calls go on while the disk is slow or full.
import shared_state { Queue, Visitor }
import ./names { Name, Target }

// No call is placed while this many are waiting, since it might have to be forgotten.
pub const max_unsaved = 250_000

// Missed calls are numbered in one sequence, which is what lets a save be repeated safely.
pub type MissedNumber = Int

pub data MissedCall { at: Moment, caller: Name, dialed: Target }
pub data Entry { number: MissedNumber, person: Name, call: MissedCall }

pub type Backlog { entries: Queue<Entry> = Queue(), last_number: MissedNumber }

pub fn Backlog.new(last_saved: MissedNumber) -> Backlog { Backlog { last_number: last_saved } }

pub fn Backlog.visit_tables(edit self, edit visitor: Visitor) { @entries.visit(edit visitor) }

pub fn Backlog.is_empty(self) -> Bool { @entries.is_empty() }

pub fn Backlog.is_full(self) -> Bool { @entries.size() >= max_unsaved }

pub fn Backlog.add(edit self, person: Name, call: MissedCall) -> MissedNumber {
  @last_number += 1
  @entries.push_back(Entry { number: @last_number, person, call })
  @last_number
}

pub fn Backlog.oldest(self, max_count: Size) -> List<Entry> {
  List.filled_by(min(max_count, @entries.size()), i => @entries.get(i) else panic("i is in range"))
}

pub fn Backlog.forget_through(edit self, last_saved: MissedNumber) {
  while @entries.first() is some(entry) and entry.number <= last_saved { @entries.pop_front() }
}

// Missed calls on their way to the disk. They wait here so that ending a call never waits for a
// write, and calls go on while the disk is slow or full.
import shared_state { Queue, Visitor }
import ./names { Name, Target }

// No call is placed while this many are waiting, since it might have to be forgotten.
pub const max_unsaved = 250_000

// Missed calls are numbered in one sequence, which is what lets a save be repeated safely.
pub type MissedNumber = Int

pub data MissedCall { at: Moment, caller: Name, dialed: Target }
pub data Entry { number: MissedNumber, person: Name, call: MissedCall }

pub type UnsavedCalls {
  // A Queue doubles as it grows, and stays that large until it's empty. With boxes that takes
  // little memory, and saving an entry frees more than its row takes.
  entries: Queue<Box<Entry>> = Queue(),
  last_number: MissedNumber,
  added: ProofOnly<List<Entry>> = proof_only([]),  // every entry so far
}
  // Numbers rise, so a save can tell a new entry from one that it has already had.
  claim every entry in @added { entry.number <= @last_number }

// How many times this call has been put down as missed by this person.
pub spec fn UnsavedCalls.times_missed(self, person: Name, call: MissedCall) -> Int {
  opaque
  @added.count(entry => entry.person == person and entry.call == call)
}

pub fn UnsavedCalls.new(last_saved: MissedNumber) -> UnsavedCalls {
  UnsavedCalls { last_number: last_saved }
}

pub fn UnsavedCalls.visit_tables(edit self, edit visitor: Visitor) { @entries.visit(edit visitor) }

pub fn UnsavedCalls.is_empty(self) -> Bool { @entries.is_empty() }

pub fn UnsavedCalls.is_full(self) -> Bool { @entries.size() >= max_unsaved }

pub fn UnsavedCalls.add(edit self, person: Name, call: MissedCall) -> MissedNumber {
  claim every entry in old @added { entry.number < result }
  claim every name: Name, other: MissedCall {
    @times_missed(name, other)
      == (old self).times_missed(name, other) + Int(name == person and other == call)
  }

  @last_number += 1
  entry = Entry { number: @last_number, person, call }
  @added = proof_only(@added + [entry])
  @entries.push_back(Box.of(entry))
  @last_number
}

pub fn UnsavedCalls.oldest(self, max_count: Size) -> List<Entry> {
  count = min(max_count, @entries.size())
  List.filled_by(count, i => (@entries.get(i) else panic("i is in range")).value)
}

pub fn UnsavedCalls.forget_through(edit self, last_saved: MissedNumber) {
  while @entries.first() is some(entry) and entry.number <= last_saved { @entries.pop_front() }
}

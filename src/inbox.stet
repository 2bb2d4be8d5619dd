// The latest messages to one end of a call. They're kept even once they've been sent, since a
// connection is often dead before the server knows.
import shared_state { Table, Visitor }
import ./names { CallId }
import ./protocol { Event, Message, Refusal }

const max_kept_size = 64 << 10

// A message's number is how many came before it.
pub type Inbox {
  pub readonly framing_size: Int,  // what a MESSAGE line of this call has besides its text
  pub readonly count: Int = 0,
  // A change would copy a List, and the prover can't follow a Queue.
  kept: Table<Int, Message> = Table(),
  first_kept: Int = 0,
  kept_size: Int = 0,
  // how many of the latest have been said since the end went away
  pub readonly held_count: Int = 0,
  held_size: Int = 0,
  pub readonly said: ProofOnly<List<Message>> = proof_only([]),  // every message so far
}
  claim 0 <= @first_kept <= @count == @said.size and @framing_size >= 0
  claim every number: Int {
    @kept.get(number) == if @first_kept <= number < @count { @said[number] } else { none }
  }

  // It keeps just as many as fit.
  claim @kept_size == @size_from(@first_kept) <= 65_536
  claim @first_kept == 0 or @size_from(@first_kept - 1) > 65_536

  // None that's held is pushed out.
  claim 0 <= @held_count <= @count - @first_kept and @held_size == @size_from(@count - @held_count)

pub fn Inbox.new(call: CallId) -> Inbox {
  claim result.said == [] and result.held_count == 0

  Inbox { framing_size: Event.message(call, "x").line().size - 1 }
}

pub fn Inbox.visit_tables(edit self, edit visitor: Visitor) {
  claim @said == old @said and @held_count == old @held_count

  @kept.visit(edit visitor)
}

// Whether this message could be held without pushing out another that is.
pub fn Inbox.can_hold(self, text: Message) -> Bool {
  claim result == (@size_from(@count - @held_count) + @framing_size + text.size <= 65_536)

  @held_size + @framing_size + text.size <= max_kept_size
}

// A message to an end that's away is held until `release`.
pub fn Inbox.add(edit self, text: Message, is_away: Bool = false) {
  proved require if is_away { @can_hold(text) } else { @held_count == 0 }
  claim @said == old @said + [text] and @held_count == old @held_count + Int(is_away)

  size = @framing_size + text.size
  if is_away {
    @held_count += 1
    @held_size += size
  }

  @kept.put(@count, text)
  @count += 1
  @kept_size += size
  @said = proof_only(@said + [text])
  while @kept_size > max_kept_size {
    invariant 0 <= @first_kept <= @count - @held_count
    invariant every number: Int {
      @kept.get(number) == if @first_kept <= number < @count { @said[number] } else { none }
    }

    invariant @kept_size == @size_from(@first_kept)

    @kept_size -= @framing_size + @kept.at(@first_kept).size
    @kept.remove(@first_kept)
    @first_kept += 1
  }
}

pub fn Inbox.release(edit self) {
  claim @said == old @said and @held_count == 0

  @held_count = 0
  @held_size = 0
}

// Returns all of the messages that came after the first `count`.
pub fn Inbox.after(self, count: Int) -> List<Message> fails Refusal {
  claim if not 0 <= count <= @said.size {
    fails :bad_arguments
  } else if @size_from(count) > 65_536 {
    fails :too_old
  } else {
    succeeds and result == @said[count..]
  }

  if not 0 <= count <= @count { fail Refusal.bad_arguments }
  if count < @first_kept { fail Refusal.too_old }
  List.filled_by(@count - count, i => @kept.at(count + i))
}

// The size of the lines for this message and all later ones.
pub spec fn Inbox.size_from(self, number: Int) -> Int {
  @said[number..].sum(text => @framing_size + text.size)
}

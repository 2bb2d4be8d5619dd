// The ringing calls that count each person as busy. Their trees say so too, but with this a call
// that ends needn't look through them all.
import shared_state { Table, Visitor }
import ./names { CallId, Name }

// Any number of calls may find one person busy, and a List would be copied for each of them.
data Calls { ids: Table<CallId, Bool> = Table() }

fn Calls.visit_tables(edit self, edit visitor: Visitor) { @ids.visit(edit visitor) }

// A person's row stays once they've been found busy, even with no calls in it.
pub type BusyIndex { rows: Table<Name, Calls> = Table() }

pub fn BusyIndex.new() -> BusyIndex {
  claim every call: CallId, person: Name { not result.lists(call, person) }

  BusyIndex {}
}

pub fn BusyIndex.visit_tables(edit self, edit visitor: Visitor) {
  claim every call: CallId, person: Name { @lists(call, person) == (old self).lists(call, person) }

  @rows.visit_with_rows(edit visitor, Calls.visit_tables)
}

pub fn BusyIndex.has(self, call: CallId, person: Name) -> Bool {
  claim result == @lists(call, person)

  @rows.get(person) is some(row) and row.ids.has(call)
}

// Returns the calls that count this person as busy, in no particular order.
pub fn BusyIndex.calls(self, person: Name) -> List<CallId> {
  claim every call: CallId {
    if @lists(call, person) { result.has(call) }
  }

  if @rows.get(person) is some(row) { row.ids.keys() } else { [] }
}

pub fn BusyIndex.add(edit self, call: CallId, people: [Name]) {
  claim every other: CallId, name: Name {
    @lists(other, name) == ((old self).lists(other, name) or (other == call and people.has(name)))
  }

  for at, person in people {
    invariant every other: CallId, name: Name {
      @lists(other, name)
        == ((old self).lists(other, name) or (other == call and people[..at].has(name)))
    }

    if not @has(call, person) { @rows.get_or_insert(person, Calls {}).ids.put(call, true) }
  }
}

pub fn BusyIndex.remove(edit self, call: CallId, people: [Name]) {
  claim every other: CallId, name: Name {
    @lists(other, name)
      == ((old self).lists(other, name) and not (other == call and people.has(name)))
  }

  for at, person in people {
    invariant every other: CallId, name: Name {
      @lists(other, name)
        == ((old self).lists(other, name) and not (other == call and people[..at].has(name)))
    }

    @rows.at_to_edit(person).ids.remove(call)
  }
}

pub spec fn BusyIndex.lists(self, call: CallId, person: Name) -> Bool {
  opaque
  @rows.get(person) is some(row) and row.ids.has(call)
}

test "a call is listed once for each person, until it's removed" {
  var index = BusyIndex()
  index.add(CallId(2), ["bob", "cat"])
  index.add(CallId(1), ["bob"])
  index.add(CallId(2), ["bob"])
  expect index.calls("bob").sorted() == [CallId(1), CallId(2)] and index.calls("ann") == []

  index.remove(CallId(2), ["bob", "cat"])
  expect index.calls("bob") == [CallId(1)] and not index.has(CallId(2), "cat")
  index.remove(CallId(1), ["bob"])
  expect index.calls("bob") == [] and index.calls("cat") == []
}

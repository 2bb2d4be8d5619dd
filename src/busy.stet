// The ringing calls that count each person as busy. Their trees say so too, but with this a call
// that ends needn't look through them all.
import shared_state { Table, Visitor }
import ./names { CallId, Name }

// Any number of calls may find one person busy, and a List would be copied for each of them.
data Calls { ids: Table<CallId, Bool> = Table() }

fn Calls.visit_tables(edit self, edit visitor: Visitor) { @ids.visit(edit visitor) }

pub type BusyIndex { rows: Table<Name, Calls> = Table() }

pub fn BusyIndex.new() -> BusyIndex { BusyIndex {} }

pub fn BusyIndex.visit_tables(edit self, edit visitor: Visitor) {
  @rows.visit_with_rows(edit visitor, Calls.visit_tables)
}

pub fn BusyIndex.is_empty(self) -> Bool { @rows.is_empty() }

pub fn BusyIndex.has(self, call: CallId, person: Name) -> Bool {
  @rows.get(person) is some(row) and row.ids.has(call)
}

// Returns the calls that count this person as busy, in no particular order.
pub fn BusyIndex.calls(self, person: Name) -> List<CallId> {
  if @rows.get(person) is some(row) { row.ids.keys() } else { [] }
}

pub fn BusyIndex.add(edit self, call: CallId, people: [Name]) {
  for person in people {
    if not @has(call, person) { @rows.get_or_insert(person, Calls {}).ids.put(call, true) }
  }
}

pub fn BusyIndex.remove(edit self, call: CallId, people: [Name]) {
  for person in people {
    edit row = @rows.at_to_edit(person)
    row.ids.remove(call)
    if row.ids.is_empty() { @rows.remove(person) }
  }
}

test "a call is listed once for each person, until it's removed" {
  var index = BusyIndex()
  index.add(CallId(2), ["bob", "cat"])
  index.add(CallId(1), ["bob"])
  index.add(CallId(2), ["bob"])
  expect index.calls("bob").sorted() == [CallId(1), CallId(2)] and index.calls("ann") == []

  index.remove(CallId(2), ["bob", "cat"])
  expect index.calls("bob") == [CallId(1)] and not index.has(CallId(2), "cat")
  index.remove(CallId(1), ["bob"])
  expect index.is_empty()
}

import ./names { name }

fn set_group(edit saved: State, owner: Name, group: Str, size: Size) {
  saved.apply(owner, :set_group(name(group), List.filled(size, Target.person("bob"))), _ => true)
}

test "a person has up to 100 groups, of up to 100 members" {
  var saved = State()
  expect set_group(edit saved, "ann", "big", 101) fails :too_many
  for i in 0..100 { set_group(edit saved, "ann", "g{i}", 100) }

  expect set_group(edit saved, "ann", "extra", 1) fails :too_many
  set_group(edit saved, "ann", "g0", 1)
  set_group(edit saved, "an", "extra", 1)
  expect saved.groups_of("ann").size == 100 and saved.groups_of("an").size == 1
}

fn entry(number: Int, person: Name) -> Entry {
  Entry {
    number,
    person,
    call: MissedCall { at: Moment.epoch(), caller: "cat", dialed: :person(person) },
  }
}

fn numbers(saved: State, person: Name) -> List<Int> { saved.missed_by(person).map(row => row.0) }

test "a save that's repeated neither doubles a missed call nor brings back a cleared one" {
  var saved = State()
  saved.add_missed([entry(1, "ann"), entry(2, "bob"), entry(3, "ann")])
  saved.apply("ann", :clear_missed(2), _ => true)
  saved.add_missed([entry(1, "ann"), entry(2, "bob"), entry(3, "ann"), entry(4, "ann")])
  expect numbers(saved, "ann") == [4, 3] and numbers(saved, "bob") == [2]
}

test "a person's latest 200 missed calls are kept" {
  var saved = State()
  saved.add_missed([entry(1, "bob")])
  saved.add_missed(List.filled_by(205, i => entry(i + 2, "ann")))
  expect numbers(saved, "ann") == List.filled_by(200, i => 206 - i) and numbers(saved, "bob") == [1]
}

test "the store's rule refuses a missed call under a number that has been used" {
  var before = State()
  before.add_missed([entry(1, "ann"), entry(2, "ann")])
  before.apply("ann", :clear_missed(1), _ => true)

  // These bring one back, double one, and use a number that a later call would get too.
  (person, number) = each((name("ann"), 1), (name("bob"), 2), (name("ann"), 3))
  var after = copy before
  after.missed.put((person, number), entry(number, person).call)
  expect not adds_only_new_calls(before, after)

  after = State { ..copy before, last_missed: 1 }
  expect not adds_only_new_calls(before, after)

  after = copy before
  after.add_missed([entry(2, "ann"), entry(3, "ann")])
  expect adds_only_new_calls(before, after)
}

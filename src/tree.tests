const start = MonotonicTime.distant_past()

fn ring(_person: Name) -> Branch? { :ringing(start + 30s) }

fn target(word: Str) -> Target { Target.parse(word) else panic("{word} isn't a name") }

fn set_group(edit saved: State, word: Str, members: [Text]) {
  :group(group) = target(word) else panic("{word} isn't a group")
  saved.apply(group.owner, :set_group(group.name, members.map(member => target(member))), _ => true)
}

fn failure_of(reasons: [Reason]) -> Reason? {
  var tree = Tree("ann")
  for i, reason in reasons { _ = tree.grow(target("p{i}"), State(), _ => :ended(reason)) }

  tree.failure()
}

test "the caller is told the most useful reason, whatever the order" {
  expect failure_of([]) == :no_route
  expect failure_of([:no_route, :offline]) == :offline
  expect failure_of([:no_answer, :offline]) == :no_answer
  expect failure_of([:no_answer, :busy, :no_answer]) == :busy
  expect failure_of([:declined, :busy]) == :declined
}

test "a call rings a person once, and never its own caller" {
  var tree = Tree("ann")
  saved = State()
  expect tree.grow(target("bob"), saved, ring) == ["bob"]
  expect tree.grow(target("bob"), saved, ring) == [] and tree.grow(target("ann"), saved, ring) == []
  expect tree.failure() is none and tree.ringing() == ["bob"]
  expect tree.overdue(start + 29s) == [] and tree.overdue(start + 30s) == ["bob"]

  tree.end_branch("bob", :no_answer)
  expect tree.grow(target("bob"), saved, ring) == []
  expect tree.failure() == :no_answer
}

test "groups that contain each other ring each member once" {
  var saved = State(), tree = Tree("ann")
  set_group(edit saved, "ann/a", ["bob"])
  set_group(edit saved, "bob/b", ["ann/a", "dan", "cat", "ann"])
  set_group(edit saved, "ann/a", ["bob/b", "ann/a", "bob", "cat", "bob"])
  expect tree.grow(target("ann/a"), saved, ring) == ["bob", "cat", "dan"]
}

test "a call reaches up to 250 names" {
  // With the 3 groups of them and the one above those, 246 people make 250 names.
  count = each(246, 247)
  var saved = State(), tree = Tree("ann")
  people = List.filled_by(count, i => "p{i}")
  for i in 0..3 {
    set_group(edit saved, "ann/g{i}", people[i * 100..].first_items(100))
  }

  set_group(edit saved, "ann/all", List.filled_by(3, i => "ann/g{i}"))
  expect tree.grow(target("ann/all"), saved, ring).size == 246
  expect tree.is_cut_short == (count == 247)
}

test "someone who has lost their token doesn't take a call over its limit" {
  var saved = State(), tree = Tree("ann")
  people = List.filled_by(246, i => "p{i}") + ["left"]
  for i in 0..3 {
    set_group(edit saved, "ann/g{i}", people[i * 100..].first_items(100))
  }

  set_group(edit saved, "ann/all", List.filled_by(3, i => "ann/g{i}"))
  rung = tree.grow(target("ann/all"), saved, person => if person == "left" {
    none
  } else {
    ring(person)
  })

  expect rung.size == 246 and not tree.is_cut_short
}

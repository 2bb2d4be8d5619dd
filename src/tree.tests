const start = MonotonicTime.distant_past()

fn ring(_person: Name) -> Branch { :ringing(start + 30s) }

fn failure_of(reasons: [Reason]) -> Reason? {
  var tree = Tree("ann")
  for i, reason in reasons {
    _ = tree.grow(Name.of("p{i}") else panic("a name"), _ => :ended(reason))
  }

  tree.failure()
}

test "the caller is told the most useful reason, whatever the order" {
  expect failure_of([]) == :no_route
  expect failure_of([:no_route, :offline]) == :offline
  expect failure_of([:no_answer, :offline]) == :no_answer
  expect failure_of([:no_answer, :busy, :no_answer]) == :busy
  expect failure_of([:declined, :busy]) == :declined
}

test "a call rings a person once, and never its own caller" {
  var tree = Tree("ann")
  expect tree.grow("bob", ring) == ["bob"]
  expect tree.grow("bob", ring) == [] and tree.grow("ann", ring) == []
  expect tree.failure() is none and tree.ringing() == ["bob"]
  expect tree.overdue(start + 29s) == [] and tree.overdue(start + 30s) == ["bob"]

  tree.end_branch("bob", :no_answer)
  expect tree.grow("bob", ring) == []
  expect tree.failure() == :no_answer
}

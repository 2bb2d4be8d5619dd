fn name(text: Str) -> Name { Name.of(text) else panic("{text} isn't a name") }

fn set_group(edit saved: State, owner: Name, group: Str, size: Size) {
  saved.apply(owner, :set_group(name(group), List.filled(size, Target.person("bob"))), _ => true)
}

test "a person has up to 100 groups, of up to 100 members" {
  var saved = State()
  expect set_group(edit saved, "ann", "big", 101) fails :too_many
  for i in 0..100 { set_group(edit saved, "ann", "g{i}", 100) }

  expect set_group(edit saved, "ann", "extra", 1) fails :too_many
  set_group(edit saved, "ann", "g0", 1)
  set_group(edit saved, "an", "extra", 1)
  expect saved.groups_of("ann").size == 100 and saved.groups_of("an").size == 1
}

type Step = add | save(count: u8)

test "each unsaved call is given up in order, and only once it has been saved" (steps: List<Step>) {
  call = MissedCall { at: Moment.epoch(), caller: "ann", dialed: :person("bob") }
  var unsaved = UnsavedCalls(7), waiting = List<Int>(), last = 7
  for step in steps {
    match step {
      :add => {
        last += 1
        expect unsaved.add("bob", call) == last
        waiting.push(last)
      }
      :save(count) => {
        batch = unsaved.oldest(count).map(entry => entry.number)
        expect batch == waiting.first_items(count)
        unsaved.forget_through(batch.last() else 0)
        waiting.remove_range(0, batch.size)
      }
    }

    expect unsaved.oldest(steps.size).map(entry => entry.number) == waiting
    expect unsaved.is_empty() == waiting.is_empty()
  }
}

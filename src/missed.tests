type Step = add | save(count: u8)

test "a backlog gives up each entry in order, and only once it has been saved" (steps: List<Step>) {
  call = MissedCall { at: Moment.epoch(), caller: "ann", dialed: :person("bob") }
  var backlog = Backlog(7), waiting = List<Int>(), last = 7
  for step in steps {
    match step {
      :add => {
        last += 1
        expect backlog.add("bob", call) == last
        waiting.push(last)
      }
      :save(count) => {
        batch = backlog.oldest(count).map(entry => entry.number)
        expect batch == waiting.first_items(count)
        backlog.forget_through(batch.last() else 0)
        waiting.remove_range(0, batch.size)
      }
    }

    expect backlog.oldest(steps.size).map(entry => entry.number) == waiting
    expect backlog.is_empty() == waiting.is_empty()
  }
}

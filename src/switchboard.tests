fn empty_world() -> World {
  World { time: MonotonicTime.distant_past(), date: Moment.epoch(), saved: Frozen.of(State()) }
}

fn name(text: Str) -> Name { Name.of(text) else panic("{text} isn't a name") }

test "someone who has 100 calls ringing is busy" {
  world = empty_world()
  callers = List.filled_by(101, i => name("p{i}"))
  var board = Switchboard(callers + [name("bob")], 30s, world.saved)
  phone = board.sign_in(world, "bob", "phone")
  for caller in callers {
    _ = board.act(world, board.sign_in(world, caller, "phone"), :call(:person("bob")))
  }

  notices = board.take_notices()
  expect notices.count(notice => notice.to == phone.id) == 100
  expect notices.last()?.event == :failed(CallId(101), :busy)
}

test "no call is placed while too many missed calls are waiting for the disk" {
  world = empty_world()
  var board = Switchboard([name("ann"), name("bob")], 30s, world.saved)
  phone = board.sign_in(world, "ann", "phone")
  call = MissedCall { at: world.date, caller: "ann", dialed: :person("bob") }
  for _ in 1..missed.max_unsaved { _ = board.unsaved.add("bob", call) }

  expect board.act(world, phone, :call(:person("bob"))) == CallId(1)
  expect board.act(world, phone, :call(:person("bob"))) fails :down
  board.unsaved.forget_through(1)
  expect board.act(world, phone, :call(:person("bob"))) == CallId(2)
}

import ./switchboard { empty_world }

// Ann and Bob may sign in, and an end may be away for 10 seconds.
fn set_up() -> (Hub, Tx, World) {
  world = empty_world()
  (Hub { board: Switchboard(["ann", "bob"], 30s, world.saved, 10s) }, Tx.for_test(), world)
}

fn Hub.join(edit self, world: World, person: Name, name: Name) -> Device {
  device = @board.sign_in(world, person, name)
  @outboxes.put(device.id, Outbox { device })
  device
}

// Empties a device's outbox, and returns what was in it.
fn Hub.read(edit self, device: Device) -> Text { @take_output(device.id).text }

test "a device that falls too far behind is told goodbye, and nothing after that" {
  var (hub, tx, world) = set_up()
  device = hub.join(world, "ann", "phone")
  full = "x".repeat(max_outbox_size)
  hub.post(edit tx, world, device.id, full)
  expect not hub.outboxes.at(device.id).is_last

  for _ in 0..2 { hub.post(edit tx, world, device.id, "STOP 1 canceled\n") }

  expect hub.outboxes.at(device.id)
    == Outbox { device, text: "{full}BYE too_slow\n", is_last: true }
}

test "what an outbox holds stops counting against memory once it's sent or its device has gone" {
  var (hub, tx, world) = set_up()
  phone = hub.join(world, "ann", "phone")
  laptop = hub.join(world, "ann", "laptop")
  for device in [phone, laptop] { hub.post(edit tx, world, device.id, "OK\n") }

  hub.post(edit tx, world, laptop.id, "x".repeat(max_outbox_size))
  expect hub.unsent_size == "OK\nOK\nBYE too_slow\n".size
  for _ in 0..2 { hub.remove_outbox(laptop.id) }

  expect hub.read(phone) == "OK\n" and hub.unsent_size == 0
}

test "a device that falls too far behind as it takes a call gets no gap, and its end goes away" {
  var (hub, tx, world) = set_up()
  ann = hub.join(world, "ann", "phone")
  phone = hub.join(world, "bob", "phone")
  call = CallId(1)
  _ = hub.board.act(world, ann, :call(:person("bob")))
  _ = hub.board.act(world, phone, :answer(call))
  _ = hub.board.act(world, ann, :say(call, "a"))
  _ = hub.board.act(world, ann, :say(call, "too long for the room that's left"))
  _ = hub.board.act(world, ann, :say(call, "c"))
  _ = hub.board.take_notices()

  // The laptop's outbox has room for the first message and the third.
  laptop = hub.join(world, "bob", "laptop")
  unsent = "x".repeat(max_outbox_size - 50)
  hub.post(edit tx, world, laptop.id, unsent)
  _ = hub.board.act(world, laptop, :take_end(call, 0))
  hub.post_notices(edit tx, world)
  expect hub.read(laptop) == "{unsent}RESUMED 1 ann phone\nMESSAGE 1 a\nBYE too_slow\n"
  expect hub.read(ann) == "RESUMED 1 bob laptop\nAWAY 1\n"
  expect hub.read(phone) == "ENDED 1 moved\n"

  _ = hub.board.act(world, phone, :take_end(call, 1))
  hub.post_notices(edit tx, world)
  expect hub.read(phone)
    == "RESUMED 1 ann phone\nMESSAGE 1 too long for the room that's left\nMESSAGE 1 c\n"
}

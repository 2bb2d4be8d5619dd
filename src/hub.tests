import ./state { State }

test "a device that falls too far behind is told goodbye, and nothing after that" {
  world = World { time: Clock.monotonic(), date: Clock.now(), saved: Frozen.of(State()) }
  var hub = Hub { board: Switchboard(["ann"], 30s, world.saved) }, tx = Tx.for_test()
  device = hub.board.sign_in(world, "ann", "phone")
  hub.outboxes.put(device.id, Outbox { device })
  full = "x".repeat(max_outbox_size)
  hub.post(edit tx, world, device.id, full)
  expect not hub.outboxes.at(device.id).is_last

  for _ in 0..2 { hub.post(edit tx, world, device.id, "STOP 1 canceled\n") }

  expect hub.outboxes.at(device.id)
    == Outbox { device, text: "{full}BYE too_slow\n", is_last: true }
}

import ./state { State }

test "a device that falls too far behind is told goodbye, and nothing after that" {
  device = DeviceId(1)
  var hub = Hub { board: Switchboard([], 30s, State()) }, tx = Tx.for_test()
  hub.outboxes.put(device, Outbox {})
  full = "x".repeat(max_outbox_size)
  hub.post(edit tx, device, full)
  expect not hub.outboxes.at(device).is_last

  for _ in 0..2 { hub.post(edit tx, device, "STOP 1 canceled\n") }

  expect hub.outboxes.at(device) == Outbox { text: "{full}BYE too_slow\n", is_last: true }
}

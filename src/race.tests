const phone = DeviceId(1)
const laptop = DeviceId(2)
const tablet = DeviceId(3)

fn ringing_all() -> Race {
  var race = Race()
  for device in [phone, laptop, tablet] { expect race.ring(device) == [:ring(device)] }
  race
}

test "the first to answer wins, and the others stop" {
  var race = ringing_all()
  expect race.finish(laptop) == [:stop(phone), :stop(tablet), :connect(laptop)]
  expect race.finish(phone) == []
  expect race.ring(DeviceId(4)) == []
}

test "a device that has stopped neither rings nor stops again" {
  var race = ringing_all()
  expect race.stop(phone) == [:stop(phone)]
  expect race.stop(phone) == [] and race.ring(phone) == []
  expect race.finish(none) == [:stop(laptop), :stop(tablet)]
}

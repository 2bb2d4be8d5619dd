// Starts the server for a scene, which is a test that runs the real main on a simulated network,
// disk and clock. There a wait takes no time, and a race can be repeated. The scenes are in
// src/scenes/, with a file for each topic, and the steps that they share are in src/scene.tests.
import server/scenarios { checkpoint, close, send_sigterm, start, write_file }
import ./scene {
  connect_ann_and_bob, heard, restart_with_people, send, sign_in, sign_in_phones, usual_people,
}

with scenarios

pub fn with_server(scenario: fn()) { with_flags([], scenario) }

pub fn with_flags(flags: [Str], scenario: fn()) {
  scenarios.run(
    main,
    settings: scene.settings.map(setting => setting[..]) + flags,
    files: [("tokens", scene.tokens_file(usual_people))],
    scenario,
  )
}

// Ann and Bob are connected in call 1, and an end may be away for 10 seconds.
pub fn with_grace(scenario: fn()) {
  with_flags(["--grace-seconds", "10"], () => {
    connect_ann_and_bob()
    scenario()
  })
}

// Dan and Bob's phone are connected in call 1, `ann/desk` is Bob and Cat, and a ring is 10 seconds.
pub fn with_desk(scenario: fn(), flags: [Str] = []) {
  with_flags(["--ring-seconds", "10"] + flags, () => {
    sign_in_phones("ann bob cat dan eve")
    expect send("ann/phone", "GROUP desk bob cat") == "OK"
      and send("dan/phone", "CALL bob") == "OK 1"
    expect send("bob/phone", "ANSWER 1") == "RING 1 dan bob | OK | CONNECTED 1 dan phone"
    expect heard("dan/phone") == "CONNECTED 1 bob phone"
    sign_in(["bob/laptop"])
    scenario()
  })
}

// Ann places call 2, which finds Bob busy. Returns when that was.
pub fn call_desk() -> Int {
  start = checkpoint().at
  expect send("ann/phone", "CALL ann/desk") == "OK 2"
    and heard("cat/phone") == "RING 2 ann ann/desk"
  start
}

pub const crowd = List.filled_by(300, i => "m{i}")

// Cat is offline, and forwards to `cat/all`, which leads to the crowd through three groups of 100.
pub fn with_crowd(scenario: fn()) {
  with_server(() => {
    restart_with_people(usual_people + crowd)
    sign_in(["cat/phone"])
    for i, group in ["a", "b", "c"] {
      expect send("cat/phone", "GROUP {group} {crowd[i * 100..][..100].join(" ")}") == "OK"
    }

    expect send("cat/phone", "GROUP all cat/a cat/b cat/c\nFORWARD offline cat/all") == "OK | OK"
    close("cat/phone")
    scenario()
  })
}

test "the server won't start with a name that the protocol can't carry" {
  with_server(() => {
    send_sigterm()
    write_file("tokens", scene.tokens_file(["ann", "Bob"]))
    since = checkpoint()
    start([])
    expect since.exit_codes() == [2]
  })
}

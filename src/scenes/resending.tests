// An app that follows README.md's steps for sending and resending.
import runtime
import server/scenarios { close }
import ../main { with_flags }
import ../scene { connect_ann_and_bob, heard, send, sign_in }

with scenarios

// Ann's app and Bob's, which do as README.md says. Hers sends `texts` to his in call 1.
type Apps {
  texts: List<Text>,
  accepted_count: Size = 0,
  received: List<Text> = [],
  is_bob_away: Bool = false,
}

// Sends the first text that isn't known to have been accepted, and returns the reply.
fn Apps.send_next(self) -> Text {
  text = @texts.get(@accepted_count) else return ""
  send("ann/phone", "SAY 1 {text}")
}

fn Apps.say(edit self) {
  if @send_next().ends_with("OK") { @accepted_count += 1 }
  if not @is_bob_away { @receive(heard("bob/phone")) }
}

fn Apps.receive(edit self, lines: Str) {
  for line in lines.split_text(" | ") {
    if line.strip_prefix("MESSAGE 1 ") is some(text) { @received.push(text) }
  }
}

// Returns the reply's `said`.
fn Apps.drop_ann_and_take(edit self) -> Int {
  close("ann/phone")
  sign_in(["ann/phone"])
  reply = send("ann/phone", "TAKE 1").cut_text(" | ").0
  @accepted_count = reply.strip_prefix("OK ")?.to_int() else panic("a TAKE got {reply}")
  @accepted_count
}

fn Apps.drop_bob(edit self) {
  @receive(heard("bob/phone"))
  close("bob/phone")
  @is_bob_away = true
}

// Bob takes the call back if he's away, and Ann sends the rest.
fn Apps.finish(edit self) {
  @bring_bob_back()
  for _ in @accepted_count..@texts.size { @say() }

  @receive(heard("bob/phone"))
  expect @received == @texts
}

fn Apps.bring_bob_back(edit self) {
  if not @is_bob_away { return }
  sign_in(["bob/phone"])
  @receive(send("bob/phone", "TAKE 1 {@received.size}"))
  @is_bob_away = false
}

// Bob is away, and this many of the texts are being kept for him.
fn with_bob_away(texts: [Text], kept_count: Size, scenario: fn(edit Apps)) {
  with_flags(["--grace-seconds", "30"], () => {
    connect_ann_and_bob()
    var apps = Apps { texts }
    apps.drop_bob()
    for _ in 0..kept_count { apps.say() }

    scenario(edit apps)
  })
}

// The first 64 leave no room for the long one.
const long_then_short =
  List.filled_by(64, i => "{i}".pad_end(1_000, 'x')) + ["long".pad_end(5_000, 'x'), "short"]

test "a TAKE's reply counts the SAYs that were accepted, and not one before them that was refused" {
  with_bob_away(long_then_short, 64, apps => {
    expect send("ann/phone", "SAY 1 {apps.texts[64]}\nSAY 1 short") == "ERR peer_behind | OK"
    expect apps.drop_ann_and_take() == 65
  })
}

test "an app that drops without reading a refusal loses no message, and doubles none" {
  with_bob_away(long_then_short, 64, apps => {
    _ = apps.send_next()
    _ = apps.drop_ann_and_take()
    apps.finish()
  })
}

type Mishap = reply_is_read | reply_is_lost | ann_drops | memory_is_short | bob_comes_or_goes

test "whatever is refused and whoever drops, every message arrives once and in order" {
  set_time_limit(120s)
  sizes = [each(1, 5_000), each(1, 5_000), 1]
  mishaps = [each(Mishap.all), each(Mishap.all), each(Mishap.all)]
  texts = ["a", "b", "c", "d"].map(letter => letter.repeat(16_000))
    + List.filled_by(3, i => "{i}".repeat(sizes[i]))
  with_bob_away(texts, 4, apps => {
    for mishap in mishaps {
      match mishap {
        :reply_is_read => apps.say()
        :reply_is_lost => {
          _ = apps.send_next()
          _ = apps.drop_ann_and_take()
        }
        :ann_drops => _ = apps.drop_ann_and_take()
        :memory_is_short => {
          runtime.simulate_memory_shortage(true)
          apps.say()
          runtime.simulate_memory_shortage(false)
        }
        :bob_comes_or_goes => if apps.is_bob_away { apps.bring_bob_back() } else { apps.drop_bob() }
      }
    }

    apps.finish()
  })
}

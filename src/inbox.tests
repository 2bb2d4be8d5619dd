fn message(text: Str) -> Message { Message.of(text) else panic("{text} isn't a message") }

test "a line's size counts the call's number and its LF" {
  (call, room) = each((9, 16_373), (10, 16_372))
  extra = each(0, 1)
  texts = [room, room, room, room + extra].map(size => message("x".repeat(size)))
  var inbox = Inbox(CallId(call))
  for text in texts { inbox.add(text) }

  expect inbox.after(1) == texts[1..]
  if extra == 0 { expect inbox.after(0) == texts } else { expect inbox.after(0) fails :too_old }
}

test "one long message pushes out as many short ones as it has to" {
  var inbox = Inbox(CallId(1))
  for _ in 0..6_000 { inbox.add("x") }

  // Each of those lines has 12 bytes.
  expect inbox.after(539).size == 5_461 and inbox.kept.size() == 5_461
  expect inbox.after(538) fails :too_old

  inbox.add(message("x".repeat(16_373)))
  expect inbox.after(1_904).size == 4_097
  expect inbox.after(1_903) fails :too_old
}

test "any count gets all of the later messages, or a refusal" (sizes: List<u16>) {
  texts = List.filled_by(sizes.size, i => message("{i}".pad_end(Int(sizes[i]) / 4, 'x')))
  var inbox = Inbox(CallId(1))
  for text in texts { inbox.add(text) }

  for count in 0..=texts.size {
    if texts[count..].sum(text => "MESSAGE 1 {text}\n".size) <= 65_536 {
      expect inbox.after(count) == texts[count..]
    } else {
      expect inbox.after(count) fails :too_old
    }
  }

  expect inbox.after(texts.size + 1) fails :bad_arguments
}

test "held messages push out those that were sent, and never each other" {
  long = message("x".repeat(16_373))
  var inbox = Inbox(CallId(1))
  inbox.add("sent")
  for _ in 0..4 {
    expect inbox.can_hold(long)
    inbox.add(long, is_away: true)
  }

  expect inbox.held_count == 4 and not inbox.can_hold("x")
  expect inbox.after(0) fails :too_old
  expect inbox.after(1) == [long, long, long, long]

  inbox.release()
  expect inbox.held_count == 0 and inbox.can_hold(long)
}

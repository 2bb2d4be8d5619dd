// The first words of README.md's requests, after HELLO.
const request_words: List<Text> = [
  "CALL", "ANSWER", "DECLINE", "HANGUP", "SAY", "TAKE", "CURRENT", "GROUP", "UNGROUP", "FORWARD",
  "UNFORWARD", "GROUPS", "RULES", "MISSED", "CLEAR", "PING",
]

fn refusal_of(line: [u8]) -> Refusal? {
  _ = parse_request(line) catch refusal { return refusal }
  none
}

type Space = space | tab | carriage_return | form_feed

fn bytes_of(spaces: [Space]) -> List<u8> { spaces.map(space => " \t\r\u{c}".bytes[Int(space)]) }

// `unknown_command` is the only refusal that closes a connection.
test "no line that's blank or begins with a request is unknown, whatever bytes follow" (
  indent: List<Space>,
  gap: Space,
  rest: List<u8>,
) {
  expect refusal_of(bytes_of(indent)) == :bad_arguments
  for word in request_words {
    line = concat([bytes_of(indent), word, bytes_of([gap]), rest])
    expect refusal_of(line) == :bad_arguments
      or (refusal_of(line) is none and rest.utf8() is not none)
  }
}

test "a line is unknown just if its first word isn't a request" (word: List<u8>, rest: List<u8>) {
  for start in request_words + ["HELLO", "ping", "x"] {
    line = concat([start, word, " ", rest])
    is_request = request_words.any(request => line.words().first() == request.bytes)
    expect (refusal_of(line) == :unknown_command) == not is_request
  }
}

test "a SAY that's cut anywhere after its verb is said whole, or has bad arguments" {
  whole = "SAY 1 café ☎ 📞"
  line = whole.bytes[..each("SAY".size..=whole.size)]
  if line.utf8() is some(text) and text.size > "SAY 1 ".size {
    expect parse_request(line) is :action(:say(_, said)) and said == text["SAY 1 ".size..]
  } else {
    expect refusal_of(line) == :bad_arguments
  }
}

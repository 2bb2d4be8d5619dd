// Reads the lines that a device sends, and writes the ones that it's sent. README.md lists them.
import time
import ./missed { MissedCall, MissedNumber }
import ./names { CallId, Device, GroupName, Name, Target }
import ./tree { Condition, Reason }

pub const max_line_size = 16 << 10  // A message has room for a WebRTC session description.

// With a control character, such as CR, part of a message could pass for a line of the server's.
pub type Message = Text
  where not it.is_empty() and it.bytes.all(byte => byte >= ' ' and byte != 0x7f)

pub data Hello { token: Text, device: Name }

// A request that's about calls in progress.
pub type Action =
  | call(Target)
  | answer(CallId)
  | decline(CallId)
  | hang_up(CallId)
  | say(CallId, Message)
  | take_end(call: CallId, count: Int?)  // how many of the call's messages the app has
  | current

// What an action that's accepted is told.
pub type Reply =
  | done
  | placed(CallId)
  | taken(said: Int)  // how many messages have been accepted from this end
  | current(call: CallId, peer: Name, place: Place)

// Where a person's end of a call is, as one of their devices sees it.
pub type Place = here | elsewhere | away

// A request that changes what's saved for the person who sends it.
pub type Edit =
  | set_group(name: Name, members: List<Target>)
  | remove_group(Name)
  | forward(Condition, to: Target)
  | unforward(Condition)
  | clear_missed(through: MissedNumber)

pub type Request = ping | action(Action) | save(Edit) | list_groups | list_rules | list_missed

// Why a request was refused. The client is sent the case's name.
pub type Refusal =
  | unknown_command
  | bad_token
  | try_later
  | too_many_devices
  | bad_arguments
  | unknown_name
  | self_call
  | in_call
  | gone
  | not_connected
  | peer_behind
  | too_many
  | too_wide
  | too_old
  | down

// Why the server is closing a connection.
pub type Farewell = replaced | too_slow | too_long | idle | full | shutdown

// Why a device should stop ringing.
pub type StopCause = answered_elsewhere | canceled | gave_up(Reason)

// Why a device is no longer in its call.
pub type EndCause = hung_up | disconnected | moved

// What a device is told without having asked.
pub type Event =
  | ring(call: CallId, caller: Name, dialed: Target)
  | stop(call: CallId, cause: StopCause)
  | connected(call: CallId, peer: Device)
  | away(call: CallId)
  | resumed(call: CallId, peer: Device)
  | failed(call: CallId, reason: Reason)
  | message(call: CallId, text: Message)
  | ended(call: CallId, cause: EndCause)
  | bye(Farewell)

pub fn parse_hello(line: [u8]) -> Hello fails Refusal {
  words = line.words().list()
  if words.first() != "HELLO" { fail Refusal.unknown_command }

  [_, token, name] = words else fail Refusal.bad_arguments
  device = parse_name(name.utf8_lossy())
  Hello { token: token.utf8() else fail Refusal.unknown_command, device }
}

pub fn parse_request(line: [u8]) -> Request fails Refusal {
  text = line.utf8() else fail refusal_of_malformed(line)
  if text.strip_prefix("SAY ") is some(rest) { return :action(parse_say(rest)) }

  words = text.words().list()
  match words {
    ["PING"] => :ping
    ["CALL", name] => :action(:call(parse_target(name)))
    ["ANSWER", call] => :action(:answer(parse_call(call)))
    ["DECLINE", call] => :action(:decline(parse_call(call)))
    ["HANGUP", call] => :action(:hang_up(parse_call(call)))
    ["TAKE", call] => :action(:take_end(parse_call(call), none))
    ["TAKE", call, count] => :action(:take_end(parse_call(call), parse_number(count)))
    ["CURRENT"] => :action(:current)
    ["GROUP", name, _, ..] => :save(:set_group(parse_name(name), words[2..].map(parse_target)))
    ["UNGROUP", name] => :save(:remove_group(parse_name(name)))
    ["GROUPS"] => :list_groups
    ["FORWARD", condition, to] => :save(:forward(parse_condition(condition), parse_target(to)))
    ["UNFORWARD", condition] => :save(:unforward(parse_condition(condition)))
    ["RULES"] => :list_rules
    ["MISSED"] => :list_missed
    ["CLEAR", number] => :save(:clear_missed(parse_number(number)))
    else => fail refusal_of_malformed(line)
  }
}

// `unknown_command` closes the connection, so it's only for a line that may be another protocol's.
fn refusal_of_malformed(line: [u8]) -> Refusal {
  word = line.words().first() else return :bad_arguments
  if verbs.any(verb => verb.bytes == word) { :bad_arguments } else { :unknown_command }
}

const verbs: List<Text> = [
  "PING", "CALL", "ANSWER", "DECLINE", "HANGUP", "SAY", "TAKE", "CURRENT", "GROUP", "UNGROUP",
  "GROUPS", "FORWARD", "UNFORWARD", "RULES", "MISSED", "CLEAR",
]

// The message is the rest of the line, with its spaces as they are.
fn parse_say(arguments: Str) -> Action {
  (call, some(text)) = arguments.cut(' ') else fail Refusal.bad_arguments
  :say(parse_call(call), Message.of(text) else fail Refusal.bad_arguments)
}

fn parse_name(word: Str) -> Name { Name.of(word) else fail Refusal.bad_arguments }

fn parse_target(word: Str) -> Target { Target.parse(word) else fail Refusal.bad_arguments }

fn parse_condition(word: Str) -> Condition {
  Condition.from_name(word) else fail Refusal.bad_arguments
}

fn parse_call(word: Str) -> CallId { CallId(parse_number(word)) }

fn parse_number(word: Str) -> Int { word.parse_digits(10) else fail Refusal.bad_arguments }

pub fn Reply.line(self) -> Text {
  match self {
    :done => "OK\n"
    :placed(call) => "OK {Int(call)}\n"
    :taken(said) => "OK {said}\n"
    :current(call, peer, place) => "OK {Int(call)} {peer} {place.name}\n"
  }
}

pub fn Refusal.line(self) -> Text { "ERR {@name}\n" }

fn listing(lines: [Text]) -> Text { "OK {lines.size}\n{lines.join("")}" }

pub fn group_listing(groups: [(GroupName, List<Target>)]) -> Text {
  listing(groups.map(((group, members)) => {
    "GROUP {Target.group(group).word()} {members.map(member => member.word()).join(" ")}\n"
  }))
}

pub fn rule_listing(rules: [(Condition, Target)]) -> Text {
  listing(rules.map(((condition, to)) => "RULE {condition.name} {to.word()}\n"))
}

pub fn missed_listing(calls: [(MissedNumber, MissedCall)]) -> Text {
  listing(calls.map(((number, call)) => {
    "MISSED {number} {time.format(call.at)} {call.caller} {call.dialed.word()}\n"
  }))
}

pub fn Event.line(self) -> Text {
  match self {
    :ring(call, caller, dialed) => "RING {Int(call)} {caller} {dialed.word()}\n"
    :stop(call, cause) => "STOP {Int(call)} {cause.word()}\n"
    :connected(call, peer) => "CONNECTED {Int(call)} {peer.person} {peer.name}\n"
    :away(call) => "AWAY {Int(call)}\n"
    :resumed(call, peer) => "RESUMED {Int(call)} {peer.person} {peer.name}\n"
    :failed(call, reason) => "FAILED {Int(call)} {reason.name}\n"
    :message(call, text) => "MESSAGE {Int(call)} {text}\n"
    :ended(call, cause) => "ENDED {Int(call)} {cause.name}\n"
    :bye(farewell) => "BYE {farewell.name}\n"
  }
}

fn StopCause.word(self) -> Str {
  match self {
    :answered_elsewhere => "answered_elsewhere"
    :canceled => "canceled"
    :gave_up(reason) => reason.name
  }
}

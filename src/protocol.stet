// Reads the lines that a device sends, and writes the ones that it's sent. README.md lists them.
import ./names { Name }

pub const max_line_size = 16 << 10  // A message has room for a WebRTC session description.

pub data Hello { token: Text, device: Name }

pub type Request = ping

// Why a request was refused. The client is sent the case's name.
pub type Refusal = unknown_command | bad_token | try_later | too_many_devices

// Why the server is closing a connection.
pub type Farewell = replaced | too_slow | too_long | idle | full | shutdown

// What a device is told without having asked.
pub type Event = bye(Farewell)

pub fn parse_hello(line: [u8]) -> Hello? {
  ["HELLO", token, device] = (try line.utf8()).words().list() else return none
  Hello { token, device: try Name.of(device) }
}

pub fn parse_request(line: [u8]) -> Request fails Refusal {
  text = line.utf8() else fail Refusal.unknown_command
  match text.words().list() {
    ["PING"] => :ping
    else => fail Refusal.unknown_command
  }
}

pub fn Refusal.line(self) -> Text { "ERR {@name}\n" }

pub fn Event.line(self) -> Text {
  match self {
    :bye(farewell) => "BYE {farewell.name}\n"
  }
}

// Runs the built server on real sockets, with the widest call and the longest message that it
// allows. Behavior, races and failures are tested in src/main.tests.
//
// This starts in an empty folder, with the program's path in PROGRAM and a free port in PORT.
import exec
import io
import net
import settings

// With the 4 groups that hold them, these make the 250 names that a call may reach.
const member_count = 246

type Client { socket: net.Conn, unread: Text = "" }

fn token_of(person: Str) -> Text { "the-secret-token-of-{person}" }

fn sign_in(port: net.Port, person: Str) -> Client {
  var client = Client { socket: net.connect("127.0.0.1", port) }
  client.ask("HELLO {token_of(person)} phone", "OK {person}")
  client
}

fn Client.send(self, line: Str) { @socket.add("{line}\n".bytes) }

fn Client.next_line(edit self) -> Text {
  loop {
    if @unread.find('\n') is some(end) {
      line = copy @unread[..end]
      @unread = copy @unread[end + 1..]
      return line
    }

    @unread.add((@socket.next() else panic("the server closed a connection")).utf8_lossy())
  }
}

fn Client.hear(edit self, expected: Str) {
  line = @next_line()
  if line != expected { panic("expected {expected}, but got {line}") }
}

fn Client.ask(edit self, request: Str, reply: Str) {
  @send(request)
  @hear(reply)
}

fn make_groups(edit caller: Client, members: [Text]) {
  var groups = List<Text>()
  for chunk in members.chunks(100) {
    caller.ask("GROUP g{groups.size} {chunk.join(" ")}", "OK")
    groups.push("ann/g{groups.size}")
  }

  caller.ask("GROUP all {groups.join(" ")}", "OK")
  caller.ask("GROUP wider ann/all", "OK")
  caller.ask("CALL ann/wider", "ERR too_wide")
}

fn all_answer_at_once(edit caller: Client, edit devices: List<Client>) {
  caller.ask("CALL ann/all", "OK 1")
  for edit device in devices { device.hear("RING 1 ann ann/all") }
  for device in devices { device.send("ANSWER 1") }

  var winners = List<Int>()
  for i in 0..devices.size {
    match devices[i].next_line() {
      "OK" => winners.push(i)
      "STOP 1 answered_elsewhere" => devices[i].hear("ERR gone")
      else => panic("a device neither won nor was told to stop")
    }
  }

  [winner] = winners else panic("{winners.size} devices won")
  devices[winner].hear("CONNECTED 1 ann phone")
  caller.hear("CONNECTED 1 p{winner} phone")

  message = "x".repeat((16 << 10) - "SAY 1 ".size)
  caller.ask("SAY 1 {message}", "OK")
  devices[winner].hear("MESSAGE 1 {message}")
  caller.ask("HANGUP 1", "OK")
  devices[winner].hear("ENDED 1 hung_up")
}

fn nobody_answers(edit caller: Client, edit devices: List<Client>) {
  caller.ask("CALL ann/all", "OK 2")
  caller.hear("FAILED 2 no_answer")
  for edit device in devices {
    device.hear("RING 2 ann ann/all")
    device.hear("STOP 2 no_answer")
    device.ask("MISSED", "OK 1")
    if not device.next_line().ends_with(" ann ann/all") { panic("the wrong call was missed") }
  }
}

fn main() {
  program = Env.get("PROGRAM") else panic("PROGRAM isn't set")
  port = settings.port("PORT") else panic("PORT isn't set")
  members = List.filled_by(member_count, i => "p{i}")
  io.save("tokens", (members + ["ann"]).map(person => "{person} 0 {token_of(person)}\n").join(""))

  command = exec.any_program(program, [
    "--listen",
    "127.0.0.1:{port}",
    "--tokens",
    "tokens",
    "--ring-seconds",
    "5",
  ])
  :started(server) = exec.start(command, exec.Start { output: :pipe, error: :inherit })
    else panic("the server didn't start")
  if Exec.stream(server, :output)?.next() is none { panic("the server didn't start") }

  var caller = sign_in(port, "ann"), devices = members.map(person => sign_in(port, person))
  make_groups(edit caller, members)
  all_answer_at_once(edit caller, edit devices)
  nobody_answers(edit caller, edit devices)

  if exec.stop(server, :term, 10s) is not :exited(0) { panic("the server didn't stop cleanly") }
  caller.hear("BYE shutdown")
}

// What the scripts share: running the built server, and talking to it on real sockets.
import exec
import io
import net
import settings
import tasks

pub type Client { socket: net.Conn, unread: Text = "" }

// The port that this script has been given for its server.
pub fn free_port() -> net.Port { settings.port("PORT") else panic("PORT isn't set") }

fn token_of(person: Str) -> Text { "the-secret-token-of-{person}" }

pub fn save_tokens(people: [Text]) {
  io.save("tokens", people.map(person => "{person} 0 {token_of(person)}\n").join(""))
}

pub fn sign_in(port: net.Port, person: Str, device: Str = "phone") -> Client {
  try_sign_in(port, person, device) else panic("the server is too full for {person}")
}

// Returns none if the server is full.
pub fn try_sign_in(port: net.Port, person: Str, device: Str) -> Client? {
  var client = Client { socket: net.connect("127.0.0.1", port) }
  client.send("HELLO {token_of(person)} {device}")
  reply = client.next_line()
  if reply == "BYE full" { return none }
  if reply != "OK {person}" { panic("a HELLO got {reply}") }
  client
}

pub fn Client.send(self, line: Str) { @socket.add("{line}\n".bytes) }

pub fn Client.next_line(edit self) -> Text {
  loop {
    if @unread.find('\n') is some(end) {
      line = copy @unread[..end]
      @unread = copy @unread[end + 1..]
      return line
    }

    received = tasks.limit_waits(60s, () => @socket.next())
    @unread.add((received else panic("the server closed a connection")).utf8_lossy())
  }
}

pub fn Client.hear(edit self, expected: Str) {
  line = @next_line()
  if line != expected { panic("expected {expected}, but got {line}") }
}

// Like `hear`, for a task that only borrows the client. The line has to arrive by itself.
pub fn Client.hear_only(self, expected: Str) {
  text = tasks.limit_waits(60s, () => @socket.next())?.utf8_lossy() else "nothing"
  if text != "{expected}\n" { panic("expected {expected}, but got {text}") }
}

pub fn Client.ask(edit self, request: Str, reply: Str) {
  @send(request)
  @hear(reply)
}

// Returns the next reply, and passes over any events before it.
pub fn Client.next_reply(edit self) -> Text {
  loop {
    line = @next_line()
    if line.starts_with("OK") or line.starts_with("ERR ") { return line }
  }
}

// Reads the reply to a request that there may be no room for, and returns whether it was accepted.
pub fn Client.was_accepted(edit self) -> Bool {
  reply = @next_reply()
  if reply.starts_with("ERR ") and reply != "ERR down" { panic("a request got {reply}") }
  reply != "ERR down"
}

pub fn Client.offer(edit self, request: Str) -> Bool {
  @send(request)
  @was_accepted()
}

pub fn Client.missed_count(edit self) -> Int {
  @send("MISSED")
  reply = @next_reply()
  count = reply.strip_prefix("OK ")?.to_int() else panic("MISSED got {reply}")
  for _ in 0..count { _ = @next_line() }
  count
}

// Makes a group that leads to these people, and returns its target.
pub fn Client.make_team(edit self, owner: Str, members: [Text]) -> Text {
  var groups = List<Text>()
  for chunk in members.chunks(100) {
    @ask("GROUP g{groups.size} {chunk.join(" ")}", "OK")
    groups.push("{owner}/g{groups.size}")
  }

  @ask("GROUP all {groups.join(" ")}", "OK")
  "{owner}/all"
}

// Signs in two people's phones, and connects them in the call with this number.
pub fn connect(port: net.Port, caller: Str, callee: Str, call: Int) -> (Client, Client) {
  var one = sign_in(port, caller), other = sign_in(port, callee)
  one.ask("CALL {callee}", "OK {call}")
  other.hear("RING {call} {caller} {callee}")
  other.ask("ANSWER {call}", "OK")
  other.hear("CONNECTED {call} {caller} phone")
  one.hear("CONNECTED {call} {callee} phone")
  (one, other)
}

// Panics unless this much time has just passed since `start`. A busy machine gets 3 seconds more.
pub fn check_on_time(start: MonotonicTime, seconds: Int) {
  late = Clock.monotonic() - start - Duration.from_seconds(seconds)
  if not 0s <= late <= 3s {
    panic("what was due after {seconds} seconds was {late} late")
  }
}

pub fn server_command(port: net.Port, ring_seconds: Int, grace_seconds: Int) -> exec.Command {
  program = Env.get("PROGRAM") else panic("PROGRAM isn't set")
  exec.any_program(program, [
    "--listen",
    "127.0.0.1:{port}",
    "--tokens",
    "tokens",
    "--ring-seconds",
    "{ring_seconds}",
    "--grace-seconds",
    "{grace_seconds}",
  ])
}

// Runs the server for as long as `work` takes. The clients that it returns stay connected through
// the shutdown.
pub fn with_server<E>(
  port: net.Port,
  ring_seconds: Int,
  work: fn() -> List<Client> fails E,
  grace_seconds: Int = 0,
  memory: Setting? = none,
) -> List<Client> {
  command = server_command(port, ring_seconds, grace_seconds)
  var start = exec.Start { output: :pipe, error: :inherit }
  if memory is some(value) {
    start.settings.push(exec.EnvVar { name: "STET_MEMORY", value })
  }

  :started(server) = exec.start(command, start) else panic("the server didn't start")
  if Exec.stream(server, :output)?.next() is none { panic("the server didn't start") }

  clients = work()
  if exec.stop(server, :term, 10s) is not :exited(0) { panic("the server didn't stop cleanly") }
  clients
}

// What the scripts share: running the built server, and talking to it on real sockets.
import exec
import io
import net

pub type Client { socket: net.Conn, unread: Text = "" }

fn token_of(person: Str) -> Text { "the-secret-token-of-{person}" }

pub fn save_tokens(people: [Text]) {
  io.save("tokens", people.map(person => "{person} 0 {token_of(person)}\n").join(""))
}

pub fn sign_in(port: net.Port, person: Str, device: Str = "phone") -> Client {
  var client = Client { socket: net.connect("127.0.0.1", port) }
  client.ask("HELLO {token_of(person)} {device}", "OK {person}")
  client
}

pub fn Client.send(self, line: Str) { @socket.add("{line}\n".bytes) }

pub fn Client.next_line(edit self) -> Text {
  loop {
    if @unread.find('\n') is some(end) {
      line = copy @unread[..end]
      @unread = copy @unread[end + 1..]
      return line
    }

    @unread.add((@socket.next() else panic("the server closed a connection")).utf8_lossy())
  }
}

pub fn Client.hear(edit self, expected: Str) {
  line = @next_line()
  if line != expected { panic("expected {expected}, but got {line}") }
}

pub fn Client.ask(edit self, request: Str, reply: Str) {
  @send(request)
  @hear(reply)
}

// Runs the server for as long as `work` takes. The clients that it returns stay connected through
// the shutdown.
pub fn with_server<E>(
  port: net.Port,
  ring_seconds: Int,
  work: fn() -> List<Client> fails E,
  grace_seconds: Int = 0,
) -> List<Client> {
  program = Env.get("PROGRAM") else panic("PROGRAM isn't set")
  command = exec.any_program(program, [
    "--listen",
    "127.0.0.1:{port}",
    "--tokens",
    "tokens",
    "--ring-seconds",
    "{ring_seconds}",
    "--grace-seconds",
    "{grace_seconds}",
  ])
  :started(server) = exec.start(command, exec.Start { output: :pipe, error: :inherit })
    else panic("the server didn't start")
  if Exec.stream(server, :output)?.next() is none { panic("the server didn't start") }

  clients = work()
  if exec.stop(server, :term, 10s) is not :exited(0) { panic("the server didn't stop cleanly") }
  clients
}

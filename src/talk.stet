// Handles one connection: it signs the device in, and then runs its requests and sends its outbox.
import net
import tasks
import server/auth_throttle
import server/config
import server/listener
import ./hub { Session }
import ./names { Device, Name }
import ./protocol { Event, Farewell, Refusal, Request, max_line_size }

const max_hello_size = 512

pub const options: listener.Options = listener.Options {
  idle_timeout: 10s,  // This is for signing in.
  request_read_timeout: 30s,
  shutdown_timeout: 4s,
  files_per_connection: 0,
  memory_per_connection: hub.max_outbox_size,
}

pub fn handle_connection(edit connection: listener.Connection, tokens: config.Tokens) {
  connection.mark_idle()
  hello = connection.read_line(max_hello_size)
  session = sign_in(connection.socket, hello, tokens) catch refusal {
    return connection.send(refusal.line())
  }

  // A device may wait all day for a call. TCP keepalive drops a dead one.
  connection.idle_timeout = forever
  device = session.device
  loop {
    output = hub.take_output(device.id)
    connection.send(output.text)
    if output.is_last { return }

    connection.mark_idle()  // A shutdown doesn't wait for a connection that is between requests.
    line = connection.read_line_or(
      max_line_size,
      hub.output_key(device.id),
      () => hub.has_output(device.id),
    ) else continue

    run(device, protocol.parse_request(line)) catch refusal {
      // The client may be speaking another protocol, so its later lines mustn't run as requests.
      if refusal is :unknown_command { return connection.send(refusal.line()) }
      hub.reply(device.id, refusal.line())
    }
  }
}

fn sign_in(socket: net.Conn, line: [u8], tokens: config.Tokens) -> Session fails Refusal {
  hello = protocol.parse_hello(line) else fail Refusal.unknown_command
  person = match auth_throttle.verify_token_text(socket, hello.token, tokens) {
    :valid(name) => Name.of(name) else panic("main checks the names in the file of tokens")
    :invalid => fail Refusal.bad_token
    :try_later => fail Refusal.try_later
  }

  hub.sign_in(person, hello.device)
}

fn run(device: Device, request: Request) fails Refusal {
  match request {
    :ping => hub.reply(device.id, "OK\n")
    :action(action) => hub.act(device, action)
  }
}

// The listener calls this whenever a connection ends, unless handle_connection returned normally.
pub fn send_goodbye(socket: net.Conn, reason: listener.EndReason) {
  farewell: Farewell = match reason {
    :full => :full
    :idle => :idle
    :draining => :shutdown
    :too_long => :too_long
    :stopped(_) | :closed | :aborted => return
  }

  _ = Net.write(socket, Event.bye(farewell).line())
}

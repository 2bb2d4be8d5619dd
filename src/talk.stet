// Handles one connection: it signs the device in, and then runs its requests and sends its outbox.
import error
import net
import tasks
import server/auth_throttle
import server/config
import server/listener
import server/rate
import server/rules
import ./hub { Session }
import ./memory
import ./names { Device, Name }
import ./protocol { Action, Edit, Event, Farewell, Refusal, Request, max_line_size }
import ./state { database }

const sign_in_time = 10s

// Each of these makes work for other people's devices, so each person has an allowance of them.
const call_rate = rate.Rate { name: "calls", n: 120, per: 1m }
const take_rate = rate.Rate { name: "takes", n: 120, per: 1m }
const sign_in_rate = rate.Rate { name: "sign-ins", n: 120, per: 1m }

pub const options: listener.Options = listener.Options {
  idle_timeout: sign_in_time,
  request_read_timeout: 30s,
  shutdown_timeout: 4s,
  files_per_connection: 0,
  memory_per_connection: hub.max_outbox_size,
}

pub fn handle_connection(edit connection: listener.Connection, tokens: config.Tokens) {
  connection.mark_idle()
  check_room_for_device()
  hello = tasks.limit_waits(sign_in_time, () => connection.read_line(max_line_size))
  check_room_for_device()
  session = sign_in(connection.socket, hello, tokens) catch refusal {
    return connection.send(refusal.line())
  }

  // A device may wait all day for a call. TCP keepalive drops a dead one.
  connection.idle_timeout = forever
  device = session.device
  while send_output(edit connection, device) {
    connection.mark_idle()  // A shutdown doesn't wait for a connection that is between requests.
    line = connection.read_line_or(
      max_line_size,
      hub.output_key(device.id),
      () => hub.has_output(device.id),
    ) else continue

    reply = run(
      edit connection,
      device,
      protocol.parse_request(line),
      tokens,
    ) catch Refusal(refusal) {
      // The client may be speaking another protocol, so its later lines mustn't run as requests.
      if refusal is :unknown_command { return connection.send(refusal.line()) }
      refusal.line()
    }

    // What has happened so far goes first, so that a refusal follows the news that explains it.
    if reply is some(text) {
      if not send_output(edit connection, device) { return }
      connection.send(text)
    }
  }
}

fn check_room(work: memory.Work) fails Refusal {
  if not memory.has_room(work, hub.load()) { fail Refusal.down }
}

fn check_room_for_device() {
  if not memory.has_room_for_device(hub.load()) { fail listener.EndReason.full }
}

// Sends what's in the device's outbox, and returns false if its connection has to end.
fn send_output(edit connection: listener.Connection, device: Device) -> Bool {
  output = hub.take_output(device.id)
  connection.send(output.text)
  if not memory.can_hold_replies(hub.load()) { connection.flush() }
  not output.is_last
}

fn sign_in(socket: net.Conn, line: [u8], tokens: config.Tokens) -> Session fails Refusal {
  hello = protocol.parse_hello(line)
  person = match auth_throttle.verify_token_text(socket, hello.token, tokens) {
    :valid(name) => Name.of(name) else panic("main checks the names in the file of tokens")
    :invalid => fail Refusal.bad_token
    :try_later => fail Refusal.try_later
  }

  if not rate.spend(sign_in_rate, person, 1) { fail Refusal.try_later }
  hub.sign_in(person, hello.device)
}

// Returns the reply, or none if the hub has put it in the outbox. A listing can be too large for
// that.
fn run(
  edit connection: listener.Connection,
  device: Device,
  request: Request,
  tokens: config.Tokens,
) -> Text? {
  // What's proved of calls covers only the requests that get to the switchboard.
  claim if request is :action(action) { hub.act(device: device, action: action) called }

  // These wait for the disk, and a RING that's ready to go mustn't wait with them.
  if request is :save(_) | :list_missed { connection.flush() }

  match request {
    :ping => "OK\n"
    :action(action) => {
      is_throttled = not spend_allowance(device.person, action)
      hub.act(device, action, is_throttled)
      none
    }
    :save(change) => {
      save(device.person, change, tokens)
      "OK\n"
    }
    :list_groups => {
      // This listing can take megabytes to make, and is held until the device reads it.
      check_room(:talking)
      protocol.group_listing(database.state().groups_of(device.person))
    }
    :list_rules => protocol.rule_listing(database.state().rules_of(device.person))
    :list_missed => {
      hub.wait_for_missed_calls(device.person)
      protocol.missed_listing(database.state().missed_by(device.person))
    }
  }
}

// Returns false if the person has none left for this kind of action.
fn spend_allowance(person: Name, action: Action) -> Bool {
  match action {
    :call(_) => rate.spend(call_rate, person, 1)
    :take_end(_, _) => rate.spend(take_rate, person, 1)
    :answer(_) | :decline(_) | :hang_up(_) | :say(_, _) | :current => true
  }
}

// Returns once the change is on disk. After `down` it may or may not be, and is safe to repeat.
fn save(person: Name, change: Edit, tokens: config.Tokens) fails Refusal {
  match change {
    :set_group(_, _) | :forward(_, _) => check_room(:calling)
    :clear_missed(through) => hub.wait_for_missed_calls(person, through)
    :remove_group(_) | :unforward(_) => {}
  }

  database.change(
    rules.no_caller(),
    (state, _) => state.apply(person, change, name => tokens.has(name)),
  ) catch error.Error(failure) {
    Log.line("can't save a change: {failure}")
    fail Refusal.down
  }
}

// The listener calls this whenever a connection ends, unless handle_connection returned normally.
pub fn send_goodbye(socket: net.Conn, reason: listener.EndReason) {
  farewell: Farewell = match reason {
    :full => :full
    :idle => :idle
    :draining => :shutdown
    :too_long => :too_long
    :stopped(_) | :closed | :aborted => return
  }

  _ = Net.write(socket, Event.bye(farewell).line())
}

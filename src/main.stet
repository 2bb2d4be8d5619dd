// ring --listen HOST:PORT --tokens FILE [--data DIR] [--ring-seconds N] [--grace-seconds N]
//
// A call signaling server that rings every device a person owns. README.md has the protocol.
import cli
import net
import system
import tasks
import server/config
import server/listener
import server/saved_state
import ./hub { Shared }
import ./inbox { Inbox }
import ./memory
import ./missed { UnsavedCalls }
import ./names { Name }
import ./ringer { Ringer }
import ./state { database }
import ./switchboard { Switchboard }
import ./talk

// Every call's ringing ends in `Switchboard.finish`, and nothing else adds a missed call. So its
// claims cover all calls, and each of them once.
claim never uses Ringer.finish except [Switchboard.finish]
claim never uses UnsavedCalls.add except [Switchboard.finish]

// Only a request connects anyone, so the claims of `Switchboard.act` cover every winner.
claim never uses Switchboard.connect except [Switchboard.act]

// Only the device that has an end hears of a connected call, and only a SAY adds to its messages.
claim never uses Ringer.tell except [Switchboard.tell_end]
claim never uses Inbox.add except [Switchboard.say]

type RingSeconds = Int where 1 <= it <= 3_600
type GraceSeconds = Int where 0 <= it <= 600

data Options is cli.Cli {
  listen: net.Address,              // where devices connect
  tokens: cli.File,                 // the people who may sign in, as lines of NAME 0 TOKEN
  data: cli.File?,                  // the folder for what's saved (data by default)
  ring_seconds: RingSeconds = 30,   // how long a person is rung for
  grace_seconds: GraceSeconds = 0,  // how long a connected call waits for an end that has dropped
}

fn people_in(tokens: config.Tokens) -> List<Name> {
  tokens.names().map(name => {
    Name.of(name) else fail config.exit_error(2, "{name} isn't 1 to 32 of a-z, 0-9, -, _ and .")
  })
}

fn run_listener(address: net.Address, tokens: config.Tokens) {
  has_listened = listener.serve(
    address.host,
    address.port,
    talk.options,
    port => Console.line("listening on {address.line_with_port(port)}"),
    connection => talk.handle_connection(edit connection, tokens),
    talk.send_goodbye,
    background: () => { _ = tasks.all(hub.run_timer, hub.run_saver) },
  )
  if not has_listened { tasks.quit(1) }
}

fn main() {
  system.private_file_modes()  // so that this machine's other users can't read what it saves
  options = cli.read<Options>("ring")
  if memory.limit() < memory.min_limit {
    fail config.exit_error(2, "the memory limit has to be at least 64M: raise STET_MEMORY")
  }

  tokens = config.tokens_from_file(options.tokens.path())
  people = people_in(tokens)
  ring_time = Duration.from_seconds(options.ring_seconds)
  grace_time = Duration.from_seconds(options.grace_seconds)
  data: Path = options.data?.path() else "data"
  with saved_state.Store = database.open_in(data) {
    with Shared = hub.new(Switchboard(people, ring_time, database.state(), grace_time)) {
      database.upkeep().run(() => {
        run_listener(options.listen, tokens)
        hub.save_missed_calls()  // The shutdown has ended the calls that were still ringing.
      })
    }
  }
}

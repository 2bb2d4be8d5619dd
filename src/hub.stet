// The state that all connections share: the switchboard, and an outbox for each device. A change
// and the lines that tell of it are committed together, so every device hears of things in the
// order in which they happened. Only a device's own task writes to its socket.
import error
import shared_state { SharedState, Table, Tx, Visitor }
import tasks
import server/listener
import server/rules
import ./memory { Load }
import ./missed { MissedNumber }
import ./names { CallId, Device, DeviceId, Name }
import ./protocol { Action, Event, Refusal }
import ./state { database }
import ./switchboard { Switchboard, World }

pub const max_outbox_size = 256 << 10  // A device that falls further behind is disconnected.

// A device that's this far behind is sent no more messages, so that the other end of its call can't
// get it disconnected.
const max_outbox_size_for_messages = 64 << 10

const output_added = tasks.Notify.new()
const deadline_changed = tasks.Notify.new()
const missed_added = tasks.Notify.new()
const missed_saved = tasks.Notify.new()

// What a device has yet to be sent. If `is_last` is set, its connection ends after that.
pub data Outbox { device: Device, text: Text = "", is_last: Bool = false }

pub shared port Shared = SharedState<Hub>

pub type Hub {
  board: Switchboard,
  outboxes: Table<DeviceId, Outbox> = Table(),
  unsent_size: Int = 0,  // of all of the outboxes together
}
  claim @board.is_sound()

fn Hub.visit_tables(edit self, edit visitor: Visitor) {
  @board.visit_tables(edit visitor)
  @outboxes.visit(edit visitor)
}

pub fn new(take board: Switchboard) -> SharedState<Hub> {
  proved require board.is_sound()

  shared_state.new(Hub { board }, Hub.visit_tables)
}

pub fn load() -> Load {
  shared_state.read(Shared, hub => Load { ..hub.board.load(), unsent_size: hub.unsent_size })
}

fn current_world() -> World {
  World {
    time: Clock.monotonic(),
    date: Clock.now(),
    saved: database.state(),
    is_stopping: listener.is_stopping(),
    has_room_for_call: memory.has_room(:calling, load()),
  }
}

// Every change to the switchboard goes through here, so that none of its notices is left unsent.
fn change<R: Owned, E>(apply: pure fn(edit Hub, edit Tx, World) -> R fails E uses nothing) -> R
    fails E {
  world = current_world()
  shared_state.change(Shared, (hub, tx) => {
    deadline = hub.board.next_deadline()
    had_unsaved = not hub.board.unsaved.is_empty()
    value = apply(edit hub, edit tx, world)
    hub.post_notices(edit tx, world)
    if hub.board.next_deadline() != deadline { tx.wake_all(deadline_changed) }
    if not had_unsaved and not hub.board.unsaved.is_empty() { tx.wake_all(missed_added) }
    value
  })
}

// For a change that no request could repeat, since it follows a drop or a deadline. Room is kept
// for those, but if memory has run out even so, this waits for more.
fn change_when_able(apply: pure fn(edit Hub, edit Tx, World) uses nothing) {
  while not try_change(apply) {
    // A task that has been canceled can't wait, so it has one last try.
    if tasks.sleep(1s) is not :woke { return change(apply) }
  }
}

// Returns false if the change was stopped while memory was nearly full. Only then is it isolated,
// which is slower.
fn try_change(apply: pure fn(edit Hub, edit Tx, World) uses nothing) -> Bool {
  if memory.is_nearly_full(load()) {
    tasks.isolated(() => change(apply)) catch report {
      Log.line("there's no room to end a call yet: {report}")
      return false
    }
  } else {
    change(apply)
  }

  true
}

// ## Outboxes

// Posting a notice may sign its device out, which makes more of them.
fn Hub.post_notices(edit self, edit tx: Tx, world: World) {
  loop {
    notices = @board.take_notices()
    if notices.is_empty() { return }
    for notice in notices {
      @post(edit tx, world, notice.to, notice.event.line(), is_last: notice.event is :bye(_))
    }
  }
}

fn Hub.post(edit self, edit tx: Tx, world: World, to: DeviceId, line: Str, is_last: Bool = false) {
  // Until it has been told goodbye, a device that's signed in misses no line.
  spec was = (old @outboxes).at(to)
  claim was.is_last
    or not @board.is_signed_in(was.device)
    or @outboxes.at(to).text == was.text + line

  edit outbox = @outboxes.at_to_edit(to)
  if outbox.is_last { return }

  overflows = outbox.text.size + line.size > max_outbox_size
  earlier_size = outbox.text.size
  outbox.text.add(if overflows { Event.bye(:too_slow).line() } else { line })
  @unsent_size += outbox.text.size - earlier_size
  outbox.is_last = is_last or overflows
  tx.wake_all(output_key(to))

  // The device's own task may be stuck in a write, and calls mustn't wait for it to notice.
  if overflows { @board.sign_out(world, outbox.device) }
}

// This is woken when the device's outbox is added to.
pub fn output_key(device: DeviceId) -> tasks.Notify { output_added.derive(Int(device)) }

pub fn has_output(device: DeviceId) -> Bool {
  shared_state.read(Shared, hub => not hub.outboxes.at(device).text.is_empty())
}

pub fn take_output(device: DeviceId) -> Outbox {
  shared_state.change(Shared, (hub, _) => hub.take_output(device))
}

fn Hub.take_output(edit self, device: DeviceId) -> Outbox {
  edit outbox = @outboxes.at_to_edit(device)
  @unsent_size -= outbox.text.size
  replace(edit outbox, Outbox { device: outbox.device, is_last: outbox.is_last })
}

// Does nothing if it's gone already.
fn Hub.remove_outbox(edit self, device: DeviceId) {
  if @outboxes.get(device) is some(outbox) { @unsent_size -= outbox.text.size }
  @outboxes.remove(device)
}

// ## Sessions

// However a connection ends, even in a panic, its Session is dropped, which signs the device out.
pub unique type Session { pub readonly device: Device } cleanup sign_out(device)

pub fn sign_in(person: Name, name: Name) -> Session fails Refusal {
  device = change((hub, tx, world) => {
    added = hub.board.sign_in(world, person, name)
    hub.outboxes.put(added.id, Outbox { device: added })
    hub.post(edit tx, world, added.id, "OK {person}\n")
    added
  })

  Session { device }
}

fn sign_out(device: Device) {
  change_when_able((hub, _, world) => hub.board.sign_out(world, device))
  shared_state.change(Shared, (hub, _) => hub.remove_outbox(device.id))
}

// ## Calls

// The device gets its reply before any notice that the action causes.
pub fn act(device: Device, action: Action, is_throttled: Bool) fails Refusal {
  // Only the switchboard can tell whether a request would settle a call, so only it may refuse one.
  claim if fails and action is not :say(_, _) {
    Switchboard.act(device: device, action: action) called
  }

  lacks_room = action is :say(_, _) and not memory.has_room(:talking, load())
  change((hub, tx, world) => {
    // A device that has been told goodbye may have had one more request on its way.
    if hub.outboxes.at(device.id).is_last { return }

    if action is :say(call, _) { hub.check_say(call, device, lacks_room) }

    reply = hub.board.act(world, device, action, is_throttled)
    hub.post(edit tx, world, device.id, reply.line())
  })
}

// A SAY that could never be accepted gets `gone` or `not_connected`, ahead of the two refusals that
// tell an app to send it again.
fn Hub.check_say(self, call: CallId, device: Device, lacks_room: Bool) fails Refusal {
  to = @board.listener_or_refuse(call, device)
  if to is some(peer) and @outboxes.at(peer).text.size >= max_outbox_size_for_messages {
    fail Refusal.peer_behind
  }

  if lacks_room { fail Refusal.down }
}

// Stops the ringing that has gone on for too long, and ends the calls that have had an end away for
// too long, until this task is canceled.
pub fn run_timer() {
  while deadline_changed.wait_until(forever, () => next_deadline() is not none) {
    deadline = next_deadline() else panic("only this task removes a deadline")

    // Ringing and grace have different times, so a sooner deadline may be added during this wait.
    _ = deadline_changed.wait_until(deadline - Clock.monotonic(), () => next_deadline() != deadline)
    if tasks.sleep(0s) is not :woke { return }  // Other tasks run even while deadlines are overdue.

    // If the wait ended early, `take_due` might have nothing to remove. With memory full, a change
    // that removes no row panics, and in this task that would end the server.
    if Clock.monotonic() < deadline { continue }

    // A deadline is removed in a change of its own, so a panic in one call can't hold up the rest.
    due = change((hub, _, world) => hub.board.take_due(world.time)) else continue
    tasks.isolated(
      () => change_when_able((hub, _, world) => hub.board.expire(world, due))
    ) catch report {
      Log.line("call {Int(due.call)} couldn't be timed out: {report}")
    }
  }
}

fn next_deadline() -> MonotonicTime? { shared_state.read(Shared, hub => hub.board.next_deadline()) }

// ## Missed calls

// Saves missed calls as they come, until this task is canceled.
pub fn run_saver() {
  while missed_added.wait_until(forever, has_unsaved) {
    // A save may be stopped for want of memory, which in this task would end the server.
    tasks.isolated(save_missed_calls) catch failure {
      Log.line("can't save missed calls yet: {failure}")
      if tasks.sleep(1s) is not :woke { return }
    }
  }
}

fn has_unsaved() -> Bool {
  shared_state.read(Shared, hub => not hub.board.unsaved.is_empty())
}

pub fn save_missed_calls() fails error.Error {
  max_count = memory.calls_per_save()
  while has_unsaved() {
    batch = shared_state.read(Shared, hub => hub.board.unsaved.oldest(max_count))
    is_memory_short = memory.is_nearly_full(load())

    // These calls have already been missed, so a shutdown waits for them to be saved.
    last_saved = tasks.uncanceled(5s, () => {
      database.change(rules.no_caller(), (state, tx) => {
        // Only then, since this also lets a change use up the reserve of a disk that's full.
        if is_memory_short { tx.allow_when_full() }
        state.add_missed(batch)
        state.last_missed
      })
    })

    shared_state.change(Shared, (hub, tx) => {
      hub.board.unsaved.forget_through(last_saved)
      tx.wake_all(missed_saved)
    })
  }
}

// Returns once the calls that the person has missed so far are saved, up to the number `through`.
// Whatever reads or edits a person's missed calls in the store has to call this first.
pub fn wait_for_missed_calls(person: Name, through: MissedNumber = Int.max_value()) fails Refusal {
  last = min(through, shared_state.read(Shared, hub => hub.board.last_missed(person)))

  // A burst of calls can take a good disk longer than this, so each save starts the time again.
  loop {
    saved = database.state().last_missed
    if saved >= last { return }
    if not missed_saved.wait_until(5s, () => database.state().last_missed > saved) {
      fail Refusal.down
    }
  }
}

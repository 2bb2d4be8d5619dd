// What's saved to disk, and so outlasts a restart. Calls in progress don't, since their connections
// end with the process.
import server/saved_state
import server/store
import ./missed { Entry, MissedCall, MissedNumber }
import ./names { GroupName, Name, Target }
import ./protocol { Edit, Refusal }
import ./tree { Condition }

pub const max_groups_per_person = 100
pub const max_group_size = 100
pub const max_missed_per_person = 200  // Older ones are dropped.

data Group { members: List<Target> }

pub type State {
  groups: store.Table<(Name, Name), Group> = store.Table(),
  forwarding: store.Table<(Name, Text), Target> = store.Table(),  // by person and condition
  missed: store.Table<(Name, MissedNumber), MissedCall> = store.Table(),
  pub readonly last_missed: MissedNumber = 0,
}

pub State is store.Tables

pub const database = saved_state.Database<State>.new()

pub State is saved_state.Stored {
  fn rules(before: State, after: State, edit tx: saved_state.Tx) {
    is_new = adds_only_new_calls(before, after)
    kept_is_new = tx.keeps_rule("a missed call is saved only under a new number", is_new)
    proved require kept_is_new
  }
}

// So no save, however often it's repeated, doubles a missed call or brings back a cleared one.
fn adds_only_new_calls(before: State, after: State) -> Bool {
  after.last_missed >= before.last_missed
    and after.missed.all_changes(before.missed, (key, was, now) => {
      now is none or now == was or before.last_missed < key.1 <= after.last_missed
    })
}

pub fn State.new() -> State { State {} }

pub fn State.apply(edit self, person: Name, change: Edit, is_person: fn(Name) -> Bool)
    fails Refusal {
  // Nobody can edit what's someone else's, and a refusal changes nothing.
  claim every key: (Name, Name) {
    key.0 == person or @groups.row(key) == (old @groups).row(key)
  }

  claim every key: (Name, Text) {
    key.0 == person or @forwarding.row(key) == (old @forwarding).row(key)
  }

  claim if fails { identical(self, old self) }

  // A missed call goes only when its own person clears it.
  claim every key: (Name, MissedNumber) {
    is_cleared = change is :clear_missed(through) and key.0 == person and key.1 <= through
    @missed.row(key) == if is_cleared { none } else { (old @missed).row(key) }
  }

  // What has been set is what calls follow.
  claim if succeeds and change is :set_group(name, members) {
    @members(GroupName { owner: person, name }) == members
  }

  claim if succeeds and change is :forward(condition, to) { @forwards_to(person, condition) == to }

  match change {
    :set_group(name, members) => {
      is_new = not @groups.has((person, name))
      if is_new and @groups.count_under(person) >= max_groups_per_person { fail Refusal.too_many }
      if members.size > max_group_size { fail Refusal.too_many }
      for member in members { @check_exists(member, is_person) }

      @groups.put((person, name), Group { members })
    }
    :remove_group(name) => @groups.remove((person, name))
    :forward(condition, to) => {
      @check_exists(to, is_person)
      @forwarding.put((person, condition.name), to)
    }
    :unforward(condition) => @forwarding.remove((person, condition.name))
    :clear_missed(through) => {
      keys = @missed.all().under(person).through((person, through)).keys()
      for at, key in keys {
        invariant every other: (Name, MissedNumber) {
          @missed.row(other) == if keys[..at].has(other) { none } else { (old @missed).row(other) }
        }

        @missed.remove(key)
      }
    }
  }
}

// People aren't saved here, so the caller says who they are.
pub fn State.has_target(self, target: Target, is_person: fn(Name) -> Bool) -> Bool {
  match target {
    :person(name) => is_person(name)
    :group(group) => @groups.has((group.owner, group.name))
  }
}

pub fn State.check_exists(self, target: Target, is_person: fn(Name) -> Bool) fails Refusal {
  if not @has_target(target, is_person) { fail Refusal.unknown_name }
}

// ## Groups

// A group that has been removed has no members, though others may still name it.
pub fn State.members(self, group: GroupName) -> List<Target> {
  @groups.get((group.owner, group.name))?.members else []
}

pub fn State.groups_of(self, owner: Name) -> List<(GroupName, List<Target>)> {
  // A person is shown only their own groups.
  claim every (group, members) in result { group.owner == owner and @members(group) == members }

  @groups.all()
    .under(owner)
    .to_list()
    .map((((_, name), group)) => (GroupName { owner, name }, group.members))
}

// ## Forwarding

pub fn State.forwards_to(self, person: Name, condition: Condition) -> Target? {
  @forwarding.get((person, condition.name))
}

pub fn State.rules_of(self, person: Name) -> List<(Condition, Target)> {
  Condition.all.filter_map(condition => (condition, try @forwards_to(person, condition)))
}

// ## Missed calls

// Skips the entries that have been added before, since a save that seemed to fail may have worked.
pub fn State.add_missed(edit self, entries: [Entry]) {
  claim @last_missed >= old @last_missed and every entry in entries { entry.number <= @last_missed }
  claim every key: (Name, MissedNumber) {
    if @missed.row(key) is some(call) and (old @missed).row(key) != call {
      old @last_missed < key.1 <= @last_missed
        and entries.has(Entry { number: key.1, person: key.0, call })
    }
  }

  for Entry { number, person, call } in entries {
    invariant @last_missed >= old @last_missed
    invariant every key: (Name, MissedNumber) {
      if @missed.row(key) is some(saved) and (old @missed).row(key) != saved {
        old @last_missed < key.1 <= @last_missed
          and entries.has(Entry { number: key.1, person: key.0, call: saved })
      }
    }

    if number <= @last_missed { continue }

    @last_missed = number
    @missed.insert((person, number), call)
    if @missed.count_under(person) > max_missed_per_person {
      for oldest in @missed.all().under(person).limit(1).keys() { @missed.remove(oldest) }
    }
  }
}

// The newest comes first.
pub fn State.missed_by(self, person: Name) -> List<(MissedNumber, MissedCall)> {
  // A person is shown all of their own missed calls, and nobody else's.
  claim every number: MissedNumber, call: MissedCall {
    result.has((number, call)) == (@missed.row((person, number)) == call)
  }

  @missed.all().under(person).reversed().to_list().map((((_, number), call)) => (number, call))
}

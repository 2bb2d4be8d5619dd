// What's saved to disk, and so outlasts a restart. Calls in progress don't, since their connections
// end with the process.
import server/saved_state
import server/store
import ./missed { Entry, MissedCall, MissedNumber }
import ./names { GroupName, Name, Target }
import ./protocol { Edit, Refusal }
import ./tree { Condition }

pub const max_groups_per_person = 100
pub const max_group_size = 100
pub const max_missed_per_person = 200  // Older ones are dropped.

data Group { members: List<Target> }

pub type State {
  groups: store.Table<(Name, Name), Group> = store.Table(),
  forwarding: store.Table<(Name, Text), Target> = store.Table(),  // by person and condition
  missed: store.Table<(Name, MissedNumber), MissedCall> = store.Table(),
  pub readonly last_missed: MissedNumber = 0,
}

pub State is store.Tables

pub const database = saved_state.Database<State>.new()

pub State is saved_state.Stored {
  fn rules(_before: State, _after: State, edit _tx: saved_state.Tx) {}
}

pub fn State.new() -> State { State {} }

// Every key that this writes begins with `person`, so nobody can edit what's someone else's.
// A refusal changes nothing.
pub fn State.apply(edit self, person: Name, change: Edit, is_person: fn(Name) -> Bool)
    fails Refusal {
  match change {
    :set_group(name, members) => {
      is_new = not @groups.has((person, name))
      if is_new and @groups.count_under(person) >= max_groups_per_person { fail Refusal.too_many }
      if members.size > max_group_size { fail Refusal.too_many }
      for member in members { @check_exists(member, is_person) }

      @groups.put((person, name), Group { members })
    }
    :remove_group(name) => @groups.remove((person, name))
    :forward(condition, to) => {
      @check_exists(to, is_person)
      @forwarding.put((person, condition.name), to)
    }
    :unforward(condition) => @forwarding.remove((person, condition.name))
    :clear_missed(through) => {
      for key in @missed.all().under(person).through((person, through)).keys() {
        @missed.remove(key)
      }
    }
  }
}

// People aren't saved here, so the caller says who they are.
pub fn State.check_exists(self, target: Target, is_person: fn(Name) -> Bool) fails Refusal {
  exists = match target {
    :person(name) => is_person(name)
    :group(group) => @groups.has((group.owner, group.name))
  }

  if not exists { fail Refusal.unknown_name }
}

// ## Groups

// A group that has been removed has no members, though others may still name it.
pub fn State.members(self, group: GroupName) -> List<Target> {
  @groups.get((group.owner, group.name))?.members else []
}

pub fn State.groups_of(self, owner: Name) -> List<(GroupName, List<Target>)> {
  @groups.all()
    .under(owner)
    .to_list()
    .map((((_, name), group)) => (GroupName { owner, name }, group.members))
}

// ## Forwarding

pub fn State.forwards_to(self, person: Name, condition: Condition) -> Target? {
  @forwarding.get((person, condition.name))
}

pub fn State.rules_of(self, person: Name) -> List<(Condition, Target)> {
  Condition.all.filter_map(condition => (condition, try @forwards_to(person, condition)))
}

// ## Missed calls

// Skips the entries that have been added before, since a save that seemed to fail may have worked.
pub fn State.add_missed(edit self, entries: [Entry]) {
  for Entry { number, person, call } in entries {
    if number <= @last_missed { continue }

    @last_missed = number
    @missed.insert((person, number), call)
    if @missed.count_under(person) > max_missed_per_person {
      for oldest in @missed.all().under(person).limit(1).keys() { @missed.remove(oldest) }
    }
  }
}

// The newest comes first.
pub fn State.missed_by(self, person: Name) -> List<(MissedNumber, MissedCall)> {
  @missed.all().under(person).reversed().to_list().map((((_, number), call)) => (number, call))
}

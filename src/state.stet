// What's saved to disk, and so outlasts a restart. Calls in progress don't, since their connections
// end with the process.
import server/saved_state
import server/store
import ./names { GroupName, Name, Target }
import ./protocol { Edit, Refusal }
import ./tree { Condition }

pub const max_groups_per_person = 100
pub const max_group_size = 100

data Group { members: List<Target> }

pub type State {
  groups: store.Table<(Name, Name), Group> = store.Table(),
  forwarding: store.Table<(Name, Text), Target> = store.Table(),  // by person and condition
}

pub State is store.Tables

pub const database = saved_state.Database<State>.new()

pub State is saved_state.Stored {
  fn rules(_before: State, _after: State, edit _tx: saved_state.Tx) {}
}

pub fn State.new() -> State { State {} }

// Every key that this writes begins with `person`, so nobody can edit what's someone else's.
// A refusal changes nothing.
pub fn State.apply(edit self, person: Name, change: Edit, is_person: fn(Name) -> Bool)
    fails Refusal {
  match change {
    :set_group(name, members) => {
      is_new = not @groups.has((person, name))
      if is_new and @groups.count_under(person) >= max_groups_per_person { fail Refusal.too_many }
      if members.size > max_group_size { fail Refusal.too_many }
      for member in members { @check_exists(member, is_person) }

      @groups.put((person, name), Group { members })
    }
    :remove_group(name) => @groups.remove((person, name))
    :forward(condition, to) => {
      @check_exists(to, is_person)
      @forwarding.put((person, condition.name), to)
    }
    :unforward(condition) => @forwarding.remove((person, condition.name))
  }
}

// People aren't saved here, so the caller says who they are.
pub fn State.check_exists(self, target: Target, is_person: fn(Name) -> Bool) fails Refusal {
  exists = match target {
    :person(name) => is_person(name)
    :group(group) => @groups.has((group.owner, group.name))
  }

  if not exists { fail Refusal.unknown_name }
}

// ## Groups

// A group that has been removed has no members, though others may still name it.
pub fn State.members(self, group: GroupName) -> List<Target> {
  @groups.get((group.owner, group.name))?.members else []
}

pub fn State.groups_of(self, owner: Name) -> List<(GroupName, List<Target>)> {
  @groups.all()
    .under(owner)
    .to_list()
    .map((((_, name), group)) => (GroupName { owner, name }, group.members))
}

// ## Forwarding

pub fn State.forwards_to(self, person: Name, condition: Condition) -> Target? {
  @forwarding.get((person, condition.name))
}

pub fn State.rules_of(self, person: Name) -> List<(Condition, Target)> {
  Condition.all.filter_map(condition => (condition, try @forwards_to(person, condition)))
}

// Whom one call has reached, and what came of each of them.
import ./names { GroupName, Name, Target }
import ./state { State }

// The people and groups that one call may reach. Each change to a call copies its tree, so when all
// of its people disconnect at once, the work grows with the square of this.
const max_names = 250

// When a person's rule passes a call on.
pub type Condition = always | offline | no_answer | busy | declined

// Why a person didn't take a call, and which of their rules then applies. The caller is told the
// most useful reason, which is the one that says the most about the people who were called.
// `no_route` is for someone who forwards every call, so it's told only if that led to nobody, as in
// a loop.
pub table Reason | usefulness: Int | condition: Condition {
  no_route       | 0               | :always
  offline        | 1               | :offline
  no_answer      | 2               | :no_answer
  busy           | 3               | :busy
  declined       | 4               | :declined
}

// A rule applies for the reason that it's named for.
claim every reason: Reason {
  reason.condition.name == if reason is :no_route { "always" } else { reason.name }
}

pub type Branch = ringing(until: MonotonicTime) | ended(Reason)

pub type Tree {
  pub readonly caller: Name,
  pub readonly branches: Map<Name, Branch> = Map(),
  groups: Set<GroupName> = Set(),
  pub readonly is_cut_short: Bool = false,  // whether `max_names` has kept a name out
}
  // **The limit.** No call reaches more than 250 names.
  claim @branches.size + @groups.size <= 250

pub fn Tree.new(caller: Name) -> Tree { Tree { caller } }

// Grows a new call's tree from the name that was dialed. Returns the people to ring, or none if the
// call is too wide, which leaves the tree with its nearest names.
pub fn Tree.dial(
  edit self,
  target: Target,
  saved: State,
  try_person: fn(Name) -> Branch?,
) -> List<Name>? {
  proved require identical(self, Tree(@caller))
  claim terminates

  // Whatever anyone's rules are, a call is too wide only if it has more than 250 dialed names, and
  // otherwise it reaches them all.
  claim if result is none {
    any names: Set<Target> {
      names.size > 250 and every name in names {
        is_dialed(name, target, saved) and counts(name, @caller, saved, try_person)
      }
    }
  }

  claim every name: Target {
    if result is not none and is_dialed(name, target, saved) and exists(name, saved, try_person) {
      @has_reached(name)
    }
  }

  // It follows the rules too, until it has all 250 names, and adds no other name.
  claim every name: Target {
    if @leads_to(name, old self, saved) {
      @has_reached(name) or not exists(name, saved, try_person) or @name_count() == 250
    }
  }

  claim every name: Target {
    if @has_added(name, old self) {
      exists(name, saved, try_person) and (name == target or @leads_to(name, old self, saved))
    }
  }

  // These are as for `grow`.
  claim @caller == old @caller
  claim if result is some(to_ring) {
    every person: Name { to_ring.has(person) == @is_ringing(person) }
  }

  claim every person, branch in @branches {
    person != @caller and first_branch(person, saved, try_person(person)) == branch
  }

  claim if target is :person(person) and person != @caller {
    try_person(person) is none or @starts_with(person)
  }

  var to_ring = @grow(target, saved, try_person)
  proof dialing_spreads(target, saved)
  if @is_cut_short {
    dialed = dialed_names(@caller, target, saved, try_person)
    if dialed.size > max_names { return none }

    // Names that only rules lead to may have taken the places of some that were dialed.
    self = Tree(@caller)
    to_ring = @grow(target, saved, try_person, reserved: dialed)
  }

  proof holds_of_dialed(
    target,
    saved,
    name => @has_reached(name) or not exists(name, saved, try_person),
  )
  to_ring
}

// Returns the target and all that it leads to through groups alone, or else more of them than a
// call may have.
fn dialed_names(
  caller: Name,
  target: Target,
  saved: State,
  try_person: fn(Name) -> Branch?,
) -> Set<Target> {
  claim terminates
  claim every name in result {
    is_dialed(name, target, saved) and counts(name, caller, saved, try_person)
  }

  claim every name: Target {
    if is_dialed(name, target, saved) and counts(name, caller, saved, try_person) {
      result.has(name) or result.size > 250
    }
  }

  var found = Set<Target>(), waiting: List<Target> = [target]
  proof dialing_spreads(target, saved)
  while found.size <= max_names and waiting.pop() is some(name) {
    decreases (max_names - found.size, waiting.size)
    invariant every other in waiting { is_dialed(other, target, saved) }
    invariant every other in found {
      is_dialed(other, target, saved) and counts(other, caller, saved, try_person)
    }

    invariant every other: Target {
      if other == target
          or any group: GroupName { found.has(:group(group)) and saved.members(group).has(other) } {
        found.has(other) or waiting.has(other) or not counts(other, caller, saved, try_person)
      }
    }

    if found.has(name) or not counts(name, caller, saved, try_person) { continue }

    found.add(name)
    if name is :group(group) { waiting.append(saved.members(group)) }
  }

  proof holds_of_dialed(
    target,
    saved,
    name => found.size > 250 or found.has(name) or not counts(name, caller, saved, try_person),
  )

  found
}

// Follows `start` through groups and forwarding rules, nearest names first, and adds a branch for
// each person. No name is followed twice in one call, which is what ends a loop. `try_person` says
// how a person's branch begins, or none if there's no longer such a person. A place is kept for
// each name in `reserved`, however far away it is. Returns the people to ring.
pub fn Tree.grow(
  edit self,
  start: Target,
  saved: State,
  try_person: fn(Name) -> Branch?,
  reserved: Set<Target> = Set(),
) -> List<Name> {
  proved require @name_count() + reserved.size <= 250

  // However the groups and rules loop, this ends. It names nobody twice, nobody whom the call had
  // already reached, and never the caller.
  claim terminates
  claim every person in result {
    result.count(other => other == person) == 1
      and not (old @branches).has(person)
      and person != @caller
  }

  // It names just the people whose branches it has added as ringing, so a later rule can't pick
  // them again. The branches that were there stay as they were.
  claim every person: Name {
    result.has(person) == (@is_ringing(person) and not (old @branches).has(person))
  }

  claim @caller == old @caller and @extends(old self)

  // Each person that it adds is tried, unless they forward every call.
  claim every person, branch in @branches {
    (old @branches).has(person)
      or (person != @caller and first_branch(person, saved, try_person(person)) == branch)
  }

  // **Everyone is found.** It reaches `start`, and all that the names which it adds lead to, unless
  // there's no such name or the call has no place left for it. It adds no other name.
  claim every name: Target {
    if name == start or @leads_to(name, old self, saved) {
      @has_reached(name)
        or not exists(name, saved, try_person)
        or (@is_cut_short and not reserved.has(name))
    }
  }

  claim every name: Target {
    if @has_added(name, old self) { name == start or @leads_to(name, old self, saved) }
  }

  // A call is cut short only if its 250 places are taken or reserved, and it leads to one more
  // name.
  claim every name: Target {
    if @has_added(name, old self) { exists(name, saved, try_person) }
  }

  claim if @is_cut_short and not old @is_cut_short {
    (@name_count() >= 250 or any name in reserved { not @has_added(name, old self) })
      and any name: Target {
        (name == start or @leads_to(name, old self, saved))
          and exists(name, saved, try_person)
          and not @has_reached(name)
      }
  }

  // A person who is dialed has the first branch.
  claim if (old self).name_count() == 0
      and start is :person(person)
      and person != @caller
      and (reserved.is_empty() or reserved.has(start)) {
    try_person(person) is none or @starts_with(person)
  }

  var to_ring = List<Name>(), waiting = Deque<Target>(), awaited = copy reserved
  waiting.push_back(start)
  while waiting.pop_front() is some(target) {
    decreases (max_names - @branches.size - @groups.size, waiting.size)
    invariant @extends(old self) and @name_count() + awaited.size <= 250
    invariant every name: Target {
      awaited.has(name) == (reserved.has(name) and not @has_added(name, old self))
    }

    invariant if @is_cut_short and not old @is_cut_short {
      @name_count() + awaited.size >= 250 and any name: Target {
        (name == start or @leads_to(name, old self, saved))
          and exists(name, saved, try_person)
          and not @has_reached(name)
          and not reserved.has(name)
      }
    }

    invariant every person: Name {
      to_ring.has(person) == (@is_ringing(person) and not (old @branches).has(person))
    }

    invariant every person, branch in @branches {
      (old @branches).has(person)
        or (person != @caller and first_branch(person, saved, try_person(person)) == branch)
    }

    invariant every name: Target {
      if name == start or @leads_to(name, old self, saved) {
        @has_reached(name)
          or not exists(name, saved, try_person)
          or waiting.items().has(name)
          or (@is_cut_short and not reserved.has(name))
      }
    }

    invariant every name: Target {
      if @has_added(name, old self) or waiting.items().has(name) {
        name == start or @leads_to(name, old self, saved)
      }
    }

    invariant if (old self).name_count() == 0
        and start is :person(person)
        and person != @caller
        and (reserved.is_empty() or reserved.has(start)) {
      try_person(person) is none
        or @starts_with(person)
        or (@name_count() == 0 and waiting.items() == [start])
    }

    if @has_reached(target) or not exists(target, saved, try_person) { continue }
    is_reserved = awaited.swap_remove(target)
    if not is_reserved and @branches.size + @groups.size + awaited.size >= max_names {
      @is_cut_short = true
      if awaited.is_empty() { break }
      continue
    }

    match target {
      :group(group) => {
        @groups.add(group)
        spec earlier = waiting.items()
        members = saved.members(group)
        for at, member in members {
          invariant waiting.items() == earlier + members[..at]

          waiting.push_back(member)
        }
      }
      :person(person) => {
        var branch = try_person(person) else panic("the person exists")
        if saved.forwards_to(person, :always) is not none { branch = :ended(:no_route) }

        @branches[person] = branch
        match branch {
          :ringing(_) => to_ring.push(person)
          :ended(reason) => {
            if saved.forwards_to(person, reason.condition) is some(next) { waiting.push_back(next) }
          }
        }
      }
    }
  }

  to_ring
}

// A group or a rule may still name a group that has been removed, or someone who has no token.
fn exists(name: Target, saved: State, try_person: fn(Name) -> Branch?) -> Bool {
  saved.has_target(name, person => try_person(person) is not none)
}

// Whether a name would take one of the places of this person's call.
fn counts(name: Target, caller: Name, saved: State, try_person: fn(Name) -> Branch?) -> Bool {
  name != :person(caller) and exists(name, saved, try_person)
}

// The caller counts as reached, so that a call never rings them back.
fn Tree.has_reached(self, target: Target) -> Bool {
  claim if target is :person(person) { result == (@branches.has(person) or person == @caller) }
  claim if target is :group(group) { result == @groups.has(group) }

  match target {
    :person(person) => person == @caller or @branches.has(person)
    :group(group) => @groups.has(group)
  }
}

pub fn Tree.end_branch(edit self, person: Name, reason: Reason) {
  require @branches.get(person) is some(:ringing(_))
  claim @caller == old @caller
  claim every other: Name {
    @branches.get(other)
      == if other == person { :ended(reason) } else { (old @branches).get(other) }
  }

  @branches[person] = :ended(reason)
}

pub fn Tree.ring_again(edit self, person: Name, until: MonotonicTime) {
  require @branches.get(person) is some(:ended(:busy))
  claim @caller == old @caller
  claim every other: Name {
    @branches.get(other)
      == if other == person { :ringing(until) } else { (old @branches).get(other) }
  }

  @branches[person] = :ringing(until)
}

pub fn Tree.ringing(self) -> List<Name> {
  claim every person: Name { result.has(person) == @is_ringing(person) }

  @branches.filter_map((person, branch) => if branch is :ringing(_) { person } else { none })
}

pub fn Tree.busy(self) -> List<Name> {
  claim every person: Name {
    result.has(person) == (@branches.get(person) == :ended(:busy))
  }

  @branches.filter_map((person, branch) => if branch is :ended(:busy) { person } else { none })
}

// Returns the people who have rung for as long as they may.
pub fn Tree.overdue(self, now: MonotonicTime) -> List<Name> {
  @branches.filter_map((person, branch) => {
    if branch is :ringing(until) and until <= now { person } else { none }
  })
}

// Returns what the caller is told, or none while someone may still answer.
pub fn Tree.failure(self) -> Reason? {
  // A call isn't given up while anyone is ringing, and doesn't hang on once nobody is.
  claim (result is none) == any _, branch in @branches { branch is :ringing(_) }

  // The reason is true of someone, and nobody has a more useful one.
  claim if result is some(reason) and reason is not :no_route {
    any _, branch in @branches { branch == :ended(reason) }
  }

  claim if result is some(reason) {
    every _, branch in @branches {
      branch is :ended(other) and other.usefulness <= reason.usefulness
    }
  }

  // A caller is never told that nobody was there, if someone was.
  claim if result is some(:offline | :no_route) {
    every _, branch in @branches { branch is not :ended(:no_answer | :busy | :declined) }
  }

  var best = Reason.no_route
  for _, branch in @branches {
    :ended(reason) = branch else return none
    if reason.usefulness > best.usefulness { best = reason }
  }

  best
}

// ## Terms for claims

pub spec fn Tree.is_ringing(self, person: Name) -> Bool {
  @branches.get(person) is some(:ringing(_))
}

// Whether `target` is this name, or leads to it through groups alone.
pub spec fn is_dialed(name: Target, target: Target, saved: State) -> Bool {
  opaque
  any depth: Depth { is_within(name, target, saved, depth.count) }
}

spec data Depth { count: Int }

spec fn is_within(name: Target, target: Target, saved: State, depth: Int) -> Bool {
  decreases depth

  name == target
    or (depth > 0 and any group: GroupName {
      is_within(:group(group), target, saved, depth - 1) and saved.members(group).has(name)
    })
}

pub spec fn Tree.name_count(self) -> Int { @branches.size + @groups.size }

pub spec fn Tree.starts_with(self, person: Name) -> Bool {
  @branches.size > 0 and @branches.entry_list()[0].key == person
}

pub spec fn Tree.extends(self, earlier: Tree) -> Bool {
  every person, branch in earlier.branches { @branches.get(person) == branch }
    and every group in earlier.groups { @groups.has(group) }
}

pub spec fn first_branch(person: Name, saved: State, tried: Branch?) -> Branch? {
  if tried is not none and saved.forwards_to(person, :always) is not none {
    :ended(:no_route)
  } else {
    tried
  }
}

pub spec fn Tree.has_added(self, name: Target, earlier: Tree) -> Bool {
  match name {
    :person(person) => @branches.has(person) and not earlier.branches.has(person)
    :group(group) => @groups.has(group) and not earlier.groups.has(group)
  }
}

// Whether a name that has been added since `earlier` passes the call on to this one.
pub spec fn Tree.leads_to(self, name: Target, earlier: Tree, saved: State) -> Bool {
  any from: Target { @has_added(from, earlier) and @passes_on(from, name, saved) }
}

// A group passes a call on to its members, and a person who didn't take it to their rule's target.
spec fn Tree.passes_on(self, from: Target, to: Target, saved: State) -> Bool {
  match from {
    :group(group) => saved.members(group).has(to)
    :person(person) => {
      @branches.get(person) is some(:ended(reason))
        and saved.forwards_to(person, reason.condition) == to
    }
  }
}

// ## Lemmas

// The target is dialed, and so is each member of a group that is.
proof fn dialing_spreads(target: Target, saved: State) {
  claim is_dialed(target, target, saved)
  claim every group: GroupName, name: Target {
    if is_dialed(:group(group), target, saved) and saved.members(group).has(name) {
      is_dialed(name, target, saved)
    }
  }

  within_is_dialed(target, saved, Depth { count: 0 })
  prove every group: GroupName, name: Target, depth: Depth {
    if is_within(:group(group), target, saved, depth.count) and saved.members(group).has(name) {
      is_dialed(name, target, saved)
    }
  } by {
    within_is_dialed(target, saved, Depth { count: max(depth.count, 0) + 1 })
  }
}

proof fn within_is_dialed(target: Target, saved: State, depth: Depth) {
  claim every name: Target {
    if is_within(name, target, saved, depth.count) { is_dialed(name, target, saved) }
  }
}

// What holds of the target, and passes from a dialed group to its members, holds of every name
// that's dialed.
proof fn holds_of_dialed(target: Target, saved: State, holds: fn(Target) -> Bool) {
  require passes_down(target, saved, holds)
  claim every name: Target {
    if is_dialed(name, target, saved) { holds(name) }
  }

  prove every name: Target, depth: Depth {
    if is_within(name, target, saved, depth.count) { holds(name) }
  } by {
    holds_within(target, saved, depth.count, holds)
  }
}

proof fn holds_within(target: Target, saved: State, depth: Int, holds: fn(Target) -> Bool) {
  decreases depth
  require passes_down(target, saved, holds)
  claim every name: Target {
    if is_within(name, target, saved, depth) { holds(name) }
  }

  if depth > 0 { holds_within(target, saved, depth - 1, holds) }
}

spec fn passes_down(target: Target, saved: State, holds: fn(Target) -> Bool) -> Bool {
  holds(target) and every group: GroupName, name: Target {
    if holds(:group(group))
        and is_dialed(:group(group), target, saved)
        and saved.members(group).has(name) {
      holds(name)
    }
  }
}

// Whom one call has reached, and what came of each of them.
import ./names { Name }

// Why a person didn't take a call. The caller is told the most useful one, which is the one that
// says the most about the people who were called.
pub table Reason | usefulness: Int {
  no_route       | 0
  offline        | 1
  no_answer      | 2
  busy           | 3
  declined       | 4
}

pub type Branch = ringing(until: MonotonicTime) | ended(Reason)

pub type Tree { caller: Name, pub readonly branches: Map<Name, Branch> = Map() }

pub fn Tree.new(caller: Name) -> Tree { Tree { caller } }

// Adds a branch for a person, unless the call has already reached them or is their own.
// `try_person` says how their branch begins. Returns the people whose devices have to ring.
pub fn Tree.grow(edit self, person: Name, try_person: fn(Name) -> Branch) -> List<Name> {
  if person == @caller or @branches.has(person) { return [] }

  branch = try_person(person)
  @branches[person] = branch
  if branch is :ringing(_) { [person] } else { [] }
}

pub fn Tree.end_branch(edit self, person: Name, reason: Reason) {
  require @branches.get(person) is some(:ringing(_))

  @branches[person] = :ended(reason)
}

pub fn Tree.ringing(self) -> List<Name> {
  @branches.filter_map((person, branch) => if branch is :ringing(_) { person } else { none })
}

// Returns the people who have rung for as long as they may.
pub fn Tree.overdue(self, now: MonotonicTime) -> List<Name> {
  @branches.filter_map((person, branch) => {
    if branch is :ringing(until) and until <= now { person } else { none }
  })
}

// Returns what the caller is told, or none while someone may still answer.
pub fn Tree.failure(self) -> Reason? {
  // A call isn't given up while anyone is ringing, and doesn't hang on once nobody is.
  claim (result is none) == any _, branch in @branches { branch is :ringing(_) }

  // The reason is true of someone, and nobody has a more useful one.
  claim if result is some(reason) and reason is not :no_route {
    any _, branch in @branches { branch == :ended(reason) }
  }

  claim if result is some(reason) {
    every _, branch in @branches {
      branch is :ended(other) and other.usefulness <= reason.usefulness
    }
  }

  // A caller is never told that nobody was there, if someone was.
  claim if result is some(:offline | :no_route) {
    every _, branch in @branches { branch is not :ended(:no_answer | :busy | :declined) }
  }

  var best = Reason.no_route
  for _, branch in @branches {
    :ended(reason) = branch else return none
    if reason.usefulness > best.usefulness { best = reason }
  }

  best
}

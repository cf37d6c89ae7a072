// A collection of ordered groups in which each member belongs to exactly one, as cards do to the
// columns of a board.
//
// G is the type of a group's key, and M is the type of a member's. Every call that edits a roster
// either does all of its work, or fails with a Refusal and changes nothing.

pub module

// The fewest and the most members that a group may hold. `Limits {}` allows any number.
pub data Limits { min: Size = 0, max: Size? = none }

pub fn Limits.allows(self, size: Int) -> Bool {
  claim result == (size >= @min and if @max is some(most) { size <= most })

  if @max is some(most) and size > most { return false }
  size >= @min
}

// Why a change wasn't made.
pub type Refusal<G: Owned, M: Owned> =
  | no_such_group(G)
  | group_exists(G)
  | member_exists(M)
  | listed_twice(M)
  | too_many(group: G, size: Int, max: Int)
  | too_few(group: G, size: Int, min: Int)

Refusal<G: Shown + Owned, M: Shown + Owned> is Shown {
  fn text(self) -> Text {
    match self {
      :no_such_group(group) => "there's no group {group}"
      :group_exists(group) => "there's already a group {group}"
      :member_exists(member) => "{member} is already a member"
      :listed_twice(member) => "{member} is listed twice"
      :too_many(group, size, max) => "{group} would hold {size}, and its maximum is {max}"
      :too_few(group, size, min) => "{group} would hold {size}, and its minimum is {min}"
    }
  }
}

// `serial` says when the group was made, since a Map loses its order when an entry is removed.
type Group<M: Owned> { serial: Int, limits: Limits, members: List<M> }

pub type Roster<G: Key + Copy + Owned, M: Key + Copy + Owned> {
  groups: Map<G, Group<M>>,
  owners: Map<M, G>,
  next_serial: Int,
}
  // A member appears once in the group that its lookup names, and in no other.
  claim every key, group in @groups {
    every member: M {
      group.members.count_of(member) == Int(@owners.get(member) == key)
    }
  }
  claim every _, key in @owners { @groups.has(key) }
  // Every group is within its limits.
  claim every _, group in @groups { group.limits.allows(group.members.size) }

pub fn Roster.new() -> Roster<G, M> {
  claim result.member_count() == 0 and result.group_count() == 0

  Roster { groups: Map(), owners: Map(), next_serial: 0 }
}

pub fn Roster.member_count(self) -> Size { @owners.size }

pub fn Roster.group_count(self) -> Size { @groups.size }

// Returns the key of the member's group, or none if it isn't a member.
pub fn Roster.owner(self, member: M) -> read G? {
  from self

  @owners.get(member)
}

// Returns a group's members in order, or none if there's no such group.
pub fn Roster.members(self, group: G) -> [M]? {
  from self

  (try @groups.get(group)).members[..]
}

// Returns a group's limits, or none if there's no such group.
pub fn Roster.limits(self, group: G) -> Limits? { @groups.get(group)?.limits }

// Returns how many members are ahead of this one in its group, or none if it isn't a member.
pub fn Roster.position(self, member: M) -> Int? {
  @groups[try @owners.get(member)].members.find(member)
}

// Returns the groups' keys, oldest first.
pub fn Roster.groups(self) -> List<G> { @groups.keys().sorted_by(key => @groups[key].serial) }

// Makes a group, which starts with the given new members in the given order.
pub fn Roster.add_group(edit self, group: G, limits: Limits = Limits {}, members: [M] = [])
    fails Refusal<G, M> {
  claim succeeds
    == (not (old @groups).has(group)
      and (old self).are_new(members)
      and limits.allows(members.size))
  claim if fails { identical(self, old self) }
  claim if succeeds { @members(group) == members and @limits(group) == limits }
  claim @differs_only_in([group], old self)

  if @groups.has(group) { fail Refusal<G, M>.group_exists(group) }
  @check_new(members)
  check_size<G, M>(group, limits, members.size)

  set_owner(edit @owners, members, group)
  @groups[group] = Group { serial: @next_serial, limits, members }
  @next_serial += 1
}

// Changes a group's limits. Its present size has to be within the new ones.
pub fn Roster.set_limits(edit self, group: G, limits: Limits) fails Refusal<G, M> {
  claim succeeds == ((old self).members(group) is some(members) and limits.allows(members.size))
  claim if fails { identical(self, old self) }
  claim if succeeds {
    @limits(group) == limits and @members(group) == (old self).members(group)
  }

  claim @differs_only_in([group], old self)

  check_size<G, M>(group, limits, @group(group).members.size)
  @groups[group].limits = limits
}

fn Roster.group(self, key: G) -> read Group<M> {
  from self

  @groups.get(key) else fail Refusal<G, M>.no_such_group(key)
}

fn Roster.check_new(self, members: [M]) {
  claim succeeds == @are_new(members)

  var seen = Set<M>()
  for at, member in members {
    invariant @are_new(members[..at])
    invariant every other: M { seen.has(other) == members[..at].has(other) }

    if @owners.has(member) { fail Refusal<G, M>.member_exists(member) }
    if not seen.add(member) { fail Refusal<G, M>.listed_twice(member) }
  }
}

fn check_size<G: Copy + Owned, M: Owned>(group: G, limits: Limits, size: Int) {
  if limits.max is some(max) and size > max { fail Refusal<G, M>.too_many(group, size, max) }
  if size < limits.min { fail Refusal<G, M>.too_few(group, size, limits.min) }
}

fn set_owner<G: Copy + Owned, M: Key + Copy + Owned>(
  edit owners: Map<M, G>,
  members: [M],
  group: G,
) {
  claim every member: M {
    identical(
      owners.get(member),
      if members.has(member) { some(group) } else { (old owners).get(member) },
    )
  }

  for at, member in members {
    invariant every other: M {
      identical(
        owners.get(other),
        if members[..at].has(other) { some(group) } else { (old owners).get(other) },
      )
    }

    owners[member] = group
  }
}

// The claims above are written in terms of these definitions, which are never compiled.

// Whether no group has been made, changed or removed, apart from those listed.
pub spec fn Roster.differs_only_in(self, changed: [G], before: Roster<G, M>) -> Bool {
  every key: G {
    changed.has(key) or identical(@groups.get(key), before.groups.get(key))
  }
}

// Whether none of these is a member yet, and none is listed twice.
pub spec fn Roster.are_new(self, members: [M]) -> Bool {
  every member in members { @owner(member) is none and members.count_of(member) == 1 }
}

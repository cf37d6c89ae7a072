// The definitions by which a single change claims what it does. Batches and revisions use them too.

part of roster

// Whether no group has been made, changed or removed, apart from those listed.
pub spec fn Roster.differs_only_in(self, changed: [G], before: Roster<G, M>) -> Bool {
  every key: G {
    changed.has(key) or identical(@groups.entries.get(key), before.groups.entries.get(key))
  }
}

// Whether the two have the same groups, with the same limits.
pub spec fn Roster.has_limits_of(self, before: Roster<G, M>) -> Bool {
  every group: G { @limits(group) == before.limits(group) }
}

// Whether the members who have left the roster are exactly those listed.
pub spec fn Roster.has_lost_only(self, lost: [M], before: Roster<G, M>) -> Bool {
  every member: M {
    lost.has(member) == (before.owner(member) is not none and @owner(member) is none)
  }
}

// Whether two members are in the same group, with `a` closer to its front.
pub spec fn Roster.is_ahead(self, a: M, b: M) -> Bool {
  @owner(a) == @owner(b)
    and @position(a) is some(first)
    and @position(b) is some(second)
    and first < second
}

// Whether none of these is a member yet, and none is listed twice.
pub spec fn Roster.are_new(self, members: [M]) -> Bool {
  every member in members { @owner(member) is none and members.count_of(member) == 1 }
}

// A group's members. A group that doesn't exist has none.
pub spec fn Roster.held_by(self, group: G) -> [M] { @members(group) else [] }

// What it is to be within limits. `Limits.allows` and `check_size` are the code that this judges,
// so they stay apart from it. A `proved require` has to call this, and not those. See AGENTS.md.
spec fn Limits.admits(self, size: Int) -> Bool {
  size >= @min and if @max is some(most) { size <= most }
}

// Whether a group exists, and would be within its limits if it grew by this many members.
pub spec fn Roster.allows(self, group: G, growth: Int) -> Bool {
  @limits(group) is some(limits) and limits.admits(@held_by(group).size + growth)
}

// Whether a group has this spot, and room for this many more members.
pub spec fn Roster.can_take(self, group: G, count: Int, spot: Spot<M>) -> Bool {
  @allows(group, count) and spot.index_in(@held_by(group)) is not none
}

// How many of these members are ahead of the spot, or none if they have no such spot.
pub spec fn Spot.index_in<M: Key + Owned>(self, members: [M]) -> Int? {
  match self {
    :first => 0
    :last => members.size
    :at(index) => if 0 <= index <= members.size { index } else { none }
    :before(anchor) => members.find(anchor)
    :after(anchor) => (try members.find(anchor)) + 1
  }
}

// How many of the others are ahead of `mover` once it has moved to the spot. It may be one of them.
pub spec fn Spot.index_for<M: Key + Owned>(self, mover: M, members: [M]) -> Int? {
  index = try @index_in(members)
  position = members.find(mover) else return index
  if self is :at(_) { @index_in(without(members, mover)) } else { index - Int(position < index) }
}

pub spec fn inserted<M: Exact>(members: [M], at: Int, arrivals: [M]) -> [M] {
  members[..at] + arrivals + members[at..]
}

pub spec fn without<M: Exact + Equal>(members: [M], member: M) -> [M] {
  if members.find(member) is some(at) { members.without(at) } else { members }
}

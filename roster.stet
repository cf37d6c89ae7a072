// A collection of ordered groups in which each member belongs to exactly one, as cards do to the
// columns of a board.
//
// G is the type of a group's key, and M is the type of a member's. Every call that edits a roster
// either does all of its work, or fails with a Refusal and changes nothing.
//
// This module has no `must` line, since each importer's release would have to prove it again, for
// its own keys. proved.stet has that line, and claims that no call panics.

pub module

part ages, batches, memory, refusals, revisions
part definitions/batches, definitions/changes, definitions/order, definitions/refusals
part definitions/revisions
part proofs/drafts, proofs/lineups, proofs/lookups, proofs/parts, proofs/ranks, proofs/spots

// The fewest and the most members that a group may hold. `Limits {}` allows any number.
pub data Limits { min: Size = 0, max: Size? = none }

pub fn Limits.allows(self, size: Int) -> Bool {
  claim result == @admits(size)

  if @max is some(most) and size > most { return false }
  size >= @min
}

// A place in a group. `:at(n)` is behind n of the group's other members, so `:at(0)` is at the
// front.
pub type Spot<M: Owned> = first | last | at(Int) | before(M) | after(M)

// What happens to a group's members when the group is removed.
pub type Removal<G: Owned> = refuse | hand_back | send_to(G)

// `serial` says when the group was made, since a Map loses its order when an entry is removed.
type Group<M: Owned> { serial: Int, limits: Limits, members: List<M>, peak: Peak = Peak {} }

pub type Roster<G: Key + Copy + Owned, M: Key + Copy + Owned> {
  groups: Table<G, Group<M>>,
  owners: Table<M, G>,
  next_serial: Int,
}
  // A member appears once in the group that its lookup names, and in no other.
  claim every key, group in @groups.entries {
    every member: M {
      group.members.count_of(member) == Int(@owners.entries.get(member) == key)
    }
  }
  claim every _, key in @owners.entries { @groups.entries.has(key) }
  // Every group is within its limits.
  claim every _, group in @groups.entries { group.limits.allows(group.members.size) }
  // Nobody is lost. The calls that remove members each say exactly whom.
  claim every pub method except [remove, remove_group, clear_group, revise] {
    @has_lost_only([], old self)
  }
  // No two groups are the same age, and the next one will be the newest.
  claim every key, group in @groups.entries {
    group.serial < @next_serial and every other_key, other in @groups.entries {
      other_key == key or other.serial != group.serial
    }
  }
  // Groups never change their order, and a new one goes last. A revision can make a group again
  // under an old key, so it says what becomes of their order itself.
  claim every pub method except [revise] { @keeps_group_order_of(old self) }
  claim every pub method except [revise] {
    every key, group in @groups.entries {
      group.serial == ((old self).serial(key) else old @next_serial)
    }
  }
  // Nobody joins unless they're added.
  claim every pub method except [add_group, add, revise] {
    every member, _ in @owners.entries { (old @owners.entries).has(member) }
  }

pub fn Roster.new() -> Roster<G, M> {
  claim result.member_count() == 0 and result.group_count() == 0

  Roster { groups: Table {}, owners: Table {}, next_serial: 0 }
}

pub fn Roster.member_count(self) -> Size {
  claim result == @groups().sum(group => @held_by(group).size) by { sizes_add_up(self, @groups()) }

  @owners.entries.size
}

pub fn Roster.group_count(self) -> Size {
  claim result == @groups().size

  @groups.entries.size
}

// Returns the key of the member's group, or none if it isn't a member.
pub fn Roster.owner(self, member: M) -> read G? {
  from self

  @owners.entries.get(member)
}

// Returns a group's members in order, or none if there's no such group.
pub fn Roster.members(self, group: G) -> [M]? {
  from self

  (try @groups.entries.get(group)).members[..]
}

// Returns a group's limits, or none if there's no such group.
pub fn Roster.limits(self, group: G) -> Limits? { @groups.entries.get(group)?.limits }

// Returns how many members are ahead of this one in its group, or none if it isn't a member.
pub fn Roster.position(self, member: M) -> Int? {
  @groups.entries[try @owners.entries.get(member)].members.find(member)
}

// Makes a group, which starts with the given new members in the given order.
pub fn Roster.add_group(edit self, group: G, limits: Limits = Limits {}, members: [M] = [])
    fails Refusal<G, M> {
  claim succeeds
    == (not (old @groups.entries).has(group)
      and (old self).are_new(members)
      and limits.allows(members.size))
  claim if fails { identical(self, old self) }
  claim if fails refusal {
    @is_taken_group(refusal, group)
      or @is_taken_member(refusal, members)
      or refusal.is_repeat_in(members)
      or refusal.is_bad_size(group, limits, members.size)
  }

  claim if succeeds { @members(group) == members and @limits(group) == limits }
  claim @differs_only_in([group], old self)

  if @groups.entries.has(group) { fail Refusal<G, M>.group_exists(group) }
  @check_new(members)
  check_size<G, M>(group, limits, members.size)

  set_owner(edit @owners.entries, members, group)
  @groups.entries[group] = Group { serial: take_serial(edit @next_serial), limits, members }
}

// Changes a group's limits. Its present size has to be within the new ones.
pub fn Roster.set_limits(edit self, group: G, limits: Limits) fails Refusal<G, M> {
  claim succeeds == ((old self).members(group) is some(members) and limits.allows(members.size))
  claim if fails { identical(self, old self) }
  claim if fails refusal {
    if @members(group) is some(members) {
      refusal.is_bad_size(group, limits, members.size)
    } else {
      @is_missing_group(refusal, group)
    }
  }

  claim if succeeds {
    @limits(group) == limits and @members(group) == (old self).members(group)
  }

  claim @differs_only_in([group], old self)

  check_size<G, M>(group, limits, @group(group).members.size)
  @groups.entries[group].limits = limits
}

// Places a new member in a group.
pub fn Roster.add(edit self, member: M, to: G, spot: Spot<M> = :last) fails Refusal<G, M> {
  spec was = (old self).held_by(to)

  claim succeeds == ((old self).owner(member) is none and (old self).can_take(to, 1, spot))
  claim if fails { identical(self, old self) }
  claim if fails refusal {
    @is_taken_member(refusal, [member]) or @is_bad_arrival(refusal, to, 1, spot)
  }

  claim if succeeds {
    spot.index_in(was) is some(at) and @members(to) == inserted(was, at, [member])
  }

  claim @differs_only_in([to], old self) and @limits(to) == (old self).limits(to)

  if @owners.entries.has(member) { fail Refusal<G, M>.member_exists(member) }
  at = @find_room(to, 1, spot)

  @groups.entries[to].members.insert(at, member)
  @owners.entries[member] = to
}

// Removes a member from the roster, and returns the key of the group that it was in.
pub fn Roster.remove(edit self, member: M) -> ignorable G fails Refusal<G, M> {
  claim succeeds == ((old self).owner(member) is some(group) and (old self).allows(group, -1))
  claim if fails { identical(self, old self) }
  claim if fails refusal {
    if @owner(member) is some(from) {
      @is_bad_growth(refusal, from, -1)
    } else {
      @is_missing_member(refusal, member)
    }
  }

  claim if succeeds {
    (old self).owner(member) == result
      and @members(result) == without((old self).held_by(result), member)
      and @limits(result) == (old self).limits(result)
      and @differs_only_in([result], old self)
  }

  claim @has_lost_only(if succeeds { [member] } else { [] }, old self)

  (group, at) = @locate(member)
  @check_growth(group, -1)

  @groups.entries[group].remove(at)
  @owners.remove(member)
  group
}

// Moves a member to a spot in another group, or in its own. A spot that's before or after the
// member itself leaves it where it is.
pub fn Roster.move(edit self, member: M, to: G, spot: Spot<M> = :last) fails Refusal<G, M> {
  spec was = (old self).held_by(to)

  claim succeeds
    == if (old self).owner(member) == to {
      spot.index_for(member, was) is not none
    } else {
      (old self).owner(member) is some(from)
        and (old self).allows(from, -1)
        and (old self).can_take(to, 1, spot)
    }

  claim if fails { identical(self, old self) }
  claim if fails refusal {
    match @owner(member) {
      none => @is_missing_member(refusal, member)
      some(from) if from == to => @is_missing_spot(refusal, to, spot, 1)
      some(from) => @is_bad_growth(refusal, from, -1) or @is_bad_arrival(refusal, to, 1, spot)
    }
  }

  claim if succeeds {
    spot.index_for(member, was) is some(at)
      and @members(to) == inserted(without(was, member), at, [member])
  }

  claim if succeeds and (old self).owner(member) is some(from) {
    @differs_only_in([from, to], old self)
      and (from == to or @members(from) == without((old self).held_by(from), member))
  }

  claim @has_limits_of(old self)

  (from, position) = @locate(member)
  at = if from == to {
    find_new_position(to, @groups.entries[to].members, position, spot)
  } else {
    index = @find_room(to, 1, spot)
    @check_growth(from, -1)
    index
  }

  @groups.entries[from].remove(position)
  @groups.entries[to].members.insert(at, member)
  @owners.entries[member] = to
}

// Has two members trade places, whether or not they're in the same group. No size changes, so
// limits never get in the way.
pub fn Roster.swap(edit self, a: M, b: M) fails Refusal<G, M> {
  claim succeeds == ((old self).owner(a) is not none and (old self).owner(b) is not none)
  claim if fails { identical(self, old self) }
  claim if fails refusal {
    @is_missing_member(refusal, a) or @is_missing_member(refusal, b)
  }

  claim if succeeds {
    every group: G {
      @held_by(group).size == (old self).held_by(group).size
        and every at, was in (old self).held_by(group) {
          @held_by(group)[at] == if was == a { b } else if was == b { a } else { was }
        }
    }
  }

  claim @has_limits_of(old self)

  (group_a, at_a) = @locate(a)
  (group_b, at_b) = @locate(b)
  prove every group: G {
    every at, member in @held_by(group) { @owner(member) == group and @position(member) == at }
  } by {
    lookups_agree(self, group)
  }

  @groups.entries[group_a].members[at_a] = b
  @groups.entries[group_b].members[at_b] = a
  @owners.entries[a] = group_b
  @owners.entries[b] = group_a
}

// Cuts a group at a spot. The members behind it go to a new group, which has its own limits.
pub fn Roster.split(edit self, group: G, spot: Spot<M>, into: G, limits: Limits = Limits {})
    fails Refusal<G, M> {
  spec was = (old self).held_by(group)

  claim succeeds
    == (spot.index_in(was) is some(at)
      and (old self).allows(group, at - was.size)
      and (old self).members(into) is none
      and limits.allows(was.size - at))
  claim if fails { identical(self, old self) }
  claim if fails refusal {
    @is_missing_group(refusal, group)
      or @is_taken_group(refusal, into)
      or if spot.index_in(was) is some(at) {
        @is_bad_growth(refusal, group, at - was.size)
          or refusal.is_bad_size(into, limits, was.size - at)
      } else {
        @is_missing_spot(refusal, group, spot, 0)
      }
  }

  claim if succeeds {
    spot.index_in(was) is some(at)
      and @members(group) == was[..at]
      and @members(into) == was[at..]
      and @limits(group) == (old self).limits(group)
      and @limits(into) == limits
  }

  claim @differs_only_in([group, into], old self)

  at = find_spot(group, @group(group).members, spot)
  if @groups.entries.has(into) { fail Refusal<G, M>.group_exists(into) }
  count = @groups.entries[group].members.size - at
  @check_growth(group, -count)
  check_size<G, M>(into, limits, count)

  members = @groups.entries[group].split_off(at)
  set_owner(edit @owners.entries, members, into)
  @groups.entries[into] = Group { serial: take_serial(edit @next_serial), limits, members }
}

// Moves all of a group's members to a spot in another, and removes the group that they left.
pub fn Roster.merge(edit self, group: G, into: G, spot: Spot<M> = :last) fails Refusal<G, M> {
  spec moved = (old self).held_by(group)
  spec was = (old self).held_by(into)

  claim succeeds
    == ((old self).members(group) is not none
      and group != into
      and (old self).can_take(into, moved.size, spot))
  claim if fails { identical(self, old self) }
  claim if fails refusal { @is_bad_merge(refusal, group, into, spot) }

  claim if succeeds {
    spot.index_in(was) is some(at)
      and @members(into) == inserted(was, at, moved)
      and @members(group) is none
  }

  claim @differs_only_in([group, into], old self) and @limits(into) == (old self).limits(into)

  count = @group(group).members.size
  if group == into { fail Refusal<G, M>.into_itself(group) }
  at = @find_room(into, count, spot)

  members = @groups.remove(group).members
  set_owner(edit @owners.entries, members, into)
  @groups.entries[into].members.replace_range(at, at, members)
}

// Removes a group. If it has members, `removal` says whether to refuse, to remove those too and
// return them in order, or to send them to the end of another group. Only `:hand_back` returns any.
pub fn Roster.remove_group(edit self, group: G, removal: Removal<G> = :refuse) -> ignorable List<M>
    fails Refusal<G, M> {
  spec held = (old self).held_by(group)

  claim succeeds
    == ((old self).members(group) is not none and match removal {
      :refuse => held.size == 0
      :hand_back => true
      :send_to(fallback) => fallback != group and (old self).allows(fallback, held.size)
    })

  claim if fails { identical(self, old self) } else { @members(group) is none }
  claim if fails refusal {
    @is_missing_group(refusal, group) or match removal {
      :refuse => refusal is :not_empty(named) and named == group and held.size > 0
      :hand_back => false
      :send_to(fallback) => @is_bad_merge(refusal, group, fallback, :last)
    }
  }

  claim if succeeds {
    if removal is :send_to(fallback) {
      result.size == 0
        and @members(fallback) == (old self).held_by(fallback) + held
        and @limits(fallback) == (old self).limits(fallback)
        and @differs_only_in([group, fallback], old self)
    } else {
      result == held and @differs_only_in([group], old self)
    }
  }

  claim if succeeds { @has_lost_only(result, old self) }

  is_empty = @group(group).members.is_empty()
  match removal {
    :refuse if not is_empty => fail Refusal<G, M>.not_empty(group)
    :refuse | :hand_back => {
      members = @groups.remove(group).members
      @owners.remove_all(members)
      members
    }
    :send_to(fallback) => {
      @merge(group, fallback)
      []
    }
  }
}

// Removes all of a group's members from the roster, and returns them in order. The group stays,
// with its limits and its place among the groups, so one that has a minimum can't be cleared.
pub fn Roster.clear_group(edit self, group: G) -> ignorable List<M> fails Refusal<G, M> {
  spec held = (old self).held_by(group)

  claim succeeds == ((old self).limits(group) is some(limits) and limits.min == 0)
  claim if fails { identical(self, old self) }
  claim if fails refusal {
    @is_missing_group(refusal, group) or @is_bad_growth(refusal, group, -held.size)
  }

  claim if succeeds { result == held and @members(group) == [] }
  claim if succeeds { @has_lost_only(result, old self) }
  claim @differs_only_in([group], old self) and @has_limits_of(old self)

  check_size<G, M>(group, @group(group).limits, 0)

  members = @groups.entries[group].split_off(0)
  @owners.remove_all(members)
  members
}

// Returns a member's group and its position there.
fn Roster.locate(self, member: M) -> (G, Int) {
  claim succeeds == (@owner(member) is not none)
  claim if succeeds { @owner(member) == result.0 and @position(member) == result.1 }

  group = @owners.entries.get(member) else fail Refusal<G, M>.no_such_member(member)
  (group, @position(member) else never)
}

// Checks that a group can take in `count` members at a spot, and returns the spot's index.
fn Roster.find_room(self, key: G, count: Size, spot: Spot<M>) -> Int {
  at = find_spot(key, @group(key).members, spot)
  @check_growth(key, count)
  at
}

fn Roster.check_growth(self, key: G, growth: Int) {
  // This is `Size.largest()`, which a `proved require` here mustn't call. See AGENTS.md.
  proved require growth <= 1 << 56

  group = @group(key)
  check_size<G, M>(key, group.limits, group.members.size + growth)
}

fn Roster.group(self, key: G) -> read Group<M> {
  from self

  @groups.entries.get(key) else fail Refusal<G, M>.no_such_group(key)
}

fn Roster.check_new(self, members: [M]) {
  claim succeeds == @are_new(members)

  var seen = Set<M>()
  for at, member in members {
    invariant every other: M { seen.has(other) == members[..at].has(other) }

    if @owners.entries.has(member) { fail Refusal<G, M>.member_exists(member) }
    if not seen.add(member) { fail Refusal<G, M>.listed_twice(member) }
  }
}

// Returns how many of a group's members are ahead of a spot.
fn find_spot<G: Copy + Owned, M: Key + Copy + Owned>(group: G, members: [M], spot: Spot<M>) -> Int {
  claim succeeds == (spot.index_in(members) is not none)
  claim if succeeds {
    spot.index_in(members) == result and 0 <= result <= members.size
  }

  found: Int? = match spot {
    :first => 0
    :last => members.size
    :at(index) => if 0 <= index <= members.size { index } else { none }
    :before(anchor) => members.find(anchor)
    :after(anchor) => members.find(anchor).map(at => at + 1)
  }

  found else fail Refusal<G, M>.no_such_spot(group, spot)
}

// Returns where the member that's now at `position` ends up, if it moves to a spot in its own
// group.
fn find_new_position<G: Copy + Owned, M: Key + Copy + Owned>(
  group: G,
  members: [M],
  position: Int,
  spot: Spot<M>,
) -> Int {
  index = find_spot(group, members, spot)
  if spot is not :at(_) {
    return if position < index { index - 1 } else { index }
  }

  // A numbered spot only counts the others, and they're one fewer.
  if index == members.size { fail Refusal<G, M>.no_such_spot(group, spot) }
  index
}

fn check_size<G: Copy + Owned, M: Owned>(group: G, limits: Limits, size: Int) {
  if limits.max is some(max) and size > max { fail Refusal<G, M>.too_many(group, size, max) }
  if size < limits.min { fail Refusal<G, M>.too_few(group, size, limits.min) }
}

fn set_owner<G: Copy + Owned, M: Key + Copy + Owned>(
  edit owners: Map<M, G>,
  members: [M],
  group: G,
) {
  claim every member: M {
    identical(
      owners.get(member),
      if members.has(member) { some(group) } else { (old owners).get(member) },
    )
  }

  for at, member in members {
    invariant every other: M {
      identical(
        owners.get(other),
        if members[..at].has(other) { some(group) } else { (old owners).get(other) },
      )
    }

    owners[member] = group
  }
}

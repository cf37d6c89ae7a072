// The definitions by which each change claims that its refusal is true of the call and the roster.
// Each says that a refusal names this key or spot, and that what it says of it is so.

part of roster

pub spec fn Roster.is_missing_group(self, refusal: Refusal<G, M>, group: G) -> Bool {
  refusal is :no_such_group(named) and named == group and @members(group) is none
}

pub spec fn Roster.is_taken_group(self, refusal: Refusal<G, M>, group: G) -> Bool {
  refusal is :group_exists(named) and named == group and @members(group) is not none
}

pub spec fn Roster.is_missing_member(self, refusal: Refusal<G, M>, member: M) -> Bool {
  refusal is :no_such_member(named) and named == member and @owner(member) is none
}

pub spec fn Roster.is_taken_member(self, refusal: Refusal<G, M>, members: [M]) -> Bool {
  refusal is :member_exists(named) and members.has(named) and @owner(named) is not none
}

pub spec fn Refusal.is_repeat_in<G: Owned, M: Key + Owned>(self, members: [M]) -> Bool {
  self is :listed_twice(named) and members.count_of(named) > 1
}

// `moving` is how many of the group's own members move, since a numbered spot doesn't count those.
pub spec fn Roster.is_missing_spot(
  self,
  refusal: Refusal<G, M>,
  group: G,
  spot: Spot<M>,
  moving: Int,
) -> Bool {
  refusal is :no_such_spot(named, asked)
    and named == group
    and asked == spot
    and @members(group) is some(members)
    and not @has_spot(group, spot, members.size - moving)
}

// Whether a refusal gives this size, and the limit that it breaks.
pub spec fn Refusal.is_bad_size<G: Key + Owned, M: Owned>(
  self,
  group: G,
  limits: Limits,
  size: Int,
) -> Bool {
  match self {
    :too_many(named, given, max) =>
      named == group and given == size and limits.max == max and size > max
    :too_few(named, given, min) =>
      named == group and given == size and limits.min == min and size < min
    else => false
  }
}

// The same, for a group that exists and would grow by this many members.
pub spec fn Roster.is_bad_growth(self, refusal: Refusal<G, M>, group: G, growth: Int) -> Bool {
  @limits(group) is some(limits)
    and refusal.is_bad_size(group, limits, @held_by(group).size + growth)
}

// Whether a refusal says why a group can't take in this many members at a spot.
pub spec fn Roster.is_bad_arrival(
  self,
  refusal: Refusal<G, M>,
  group: G,
  count: Int,
  spot: Spot<M>,
) -> Bool {
  @is_missing_group(refusal, group)
    or @is_missing_spot(refusal, group, spot, 0)
    or @is_bad_growth(refusal, group, count)
}

pub spec fn Roster.is_bad_merge(
  self,
  refusal: Refusal<G, M>,
  group: G,
  into: G,
  spot: Spot<M>,
) -> Bool {
  @is_missing_group(refusal, group)
    or if group == into {
      refusal is :into_itself(named) and named == group
    } else {
      @is_bad_arrival(refusal, into, @held_by(group).size, spot)
    }
}

// A size that a batch's refusal gives is the one that the group would have at the end.
pub spec fn Roster.is_bad_batch(self, refusal: Refusal<G, M>, batch: [Transfer<G, M>]) -> Bool {
  match refusal {
    :no_such_member(member) => moves(batch, member) and @owner(member) is none
    :no_such_group(group) => batch.any(transfer => transfer.to == group) and @members(group) is none
    :listed_twice(member) => batch.count(transfer => transfer.member == member) > 1
    :no_such_spot(group, spot) => batch.any(
      transfer => transfer.to == group and transfer.spot == spot
    )
      and @members(group) is not none
      and not @has_spot(group, spot, @staying(group, batch))
    :too_many(group, _, _) | :too_few(group, _, _) => @limits(group) is some(limits)
      and refusal.is_bad_size(group, limits, @size_after(group, batch))
    else => false
  }
}

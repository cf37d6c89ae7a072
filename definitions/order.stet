// The definitions by which a batch claims where each member ends up. The first two are what a
// caller counts on. `is_ordered_by` is the whole rule, and the rest read the roster from before the
// batch.

part of roster

// Whether a member is where it asked to be, with nobody in between but those who asked for the same
// spot. A spot beside a member that moves too is left to `is_ordered_by`.
pub spec fn Roster.is_at_its_spot(
  self,
  transfer: Transfer<G, M>,
  batch: [Transfer<G, M>],
  before: Roster<G, M>,
) -> Bool {
  opaque
  member = transfer.member
  if transfer.spot is :at(index) {
    return before.held_by(transfer.to)
        .count(other => not moves(batch, other) and @is_ahead(other, member))
      == index
  }

  every other: M {
    if @owner(other) == transfer.to and spot_of(batch, other) != transfer.spot {
      match transfer.spot {
        :first => @is_ahead(member, other)
        :last => @is_ahead(other, member)
        :before(anchor) =>
          moves(batch, anchor) or @is_ahead(other, member) == @is_ahead(other, anchor)
        :after(anchor) =>
          moves(batch, anchor) or @is_ahead(member, other) == @is_ahead(anchor, other)
        :at(_) => true
      }
    }
  }
}

// Whether, of the members that went to the same spot, those from an older group are ahead.
pub spec fn Roster.has_older_groups_first(
  self,
  batch: [Transfer<G, M>],
  before: Roster<G, M>,
) -> Bool {
  every one in batch {
    every other in batch {
      if one.to == other.to
          and one.spot == other.spot
          and before.is_in_older_group(one.member, other.member) {
        @is_ahead(one.member, other.member)
      }
    }
  }
}

// Whether every two members of a group are in the order that the batch asks for. Only one lineup of
// the group's members can be.
pub spec fn Roster.is_ordered_by(self, batch: [Transfer<G, M>], before: Roster<G, M>) -> Bool {
  every a: M {
    every b: M {
      if @owner(a) is some(group) and @owner(b) == group {
        @is_ahead(a, b) == before.belongs_ahead(batch, a, b)
      }
    }
  }
}

// Whether `a` has to end up ahead of `b`, if the batch leaves them in the same group.
pub spec fn Roster.belongs_ahead(self, batch: [Transfer<G, M>], a: M, b: M) -> Bool {
  opaque
  match (spot_of(batch, a), spot_of(batch, b)) {
    (none, none) => @is_ahead(a, b)
    (none, some(spot)) => @is_ahead_of_spot(batch, a, spot)
    (some(spot), none) => not @is_ahead_of_spot(batch, b, spot)
    (some(one), some(other)) if one != other => @is_spot_ahead(batch, one, other)
    else => @is_ahead(a, b) or @is_in_older_group(a, b)
  }
}

// The spot that a member is sent to, or none if it stays where it is.
pub spec fn spot_of<G: Owned, M: Key + Copy + Owned>(
  batch: [Transfer<G, M>],
  member: M,
) -> Spot<M>? {
  batch[try batch.find_where(transfer => transfer.member == member)].spot
}

// Whether a member, or the place that it leaves, is ahead of a spot in its group.
pub spec fn Roster.is_ahead_of_spot(
  self,
  batch: [Transfer<G, M>],
  member: M,
  spot: Spot<M>,
) -> Bool {
  match spot {
    :first => false
    :last => true
    :before(anchor) => @is_ahead(member, anchor)
    :after(anchor) => @is_ahead(member, anchor) or member == anchor
    :at(index) => @owner(member) is some(group)
      and @position(member) is some(at)
      and staying_in_first(@held_by(group), at + 1, batch) <= index
  }
}

// Whether `one` is the closer to the front, of two different spots in a group.
pub spec fn Roster.is_spot_ahead(
  self,
  batch: [Transfer<G, M>],
  one: Spot<M>,
  other: Spot<M>,
) -> Bool {
  match (one, other) {
    (:first, _) | (_, :last) => true
    (:last, _) | (_, :first) => false
    (:before(anchor) | :after(anchor), _) => @is_ahead_of_spot(batch, anchor, other)
    (:at(_), :before(anchor) | :after(anchor)) => not @is_ahead_of_spot(batch, anchor, one)
    (:at(index), :at(other_index)) => index < other_index
  }
}

// How many of the first `count` members the batch doesn't move.
pub spec fn staying_in_first<G: Owned, M: Key + Owned>(
  members: [M],
  count: Int,
  batch: [Transfer<G, M>],
) -> Int {
  members[..count.clamp(0, members.size)].count(member => not moves(batch, member))
}

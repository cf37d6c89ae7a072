// The lemmas which show that sorting origins, or a group's seats, puts each member where it
// belongs.

part of roster

// Whether no member is behind one that it belongs ahead of.
spec fn Roster.is_in_order(self, batch: [Transfer<G, M>], lineup: [M]) -> Bool {
  every i, later in lineup {
    every j in 0..i { not @belongs_ahead(batch, later, lineup[j]) }
  }
}

// Whether this is a member, with the age of its group and its position there.
spec fn Roster.is_origin(self, origin: Origin<M>) -> Bool {
  @owners.entries.get(origin.member) is some(from)
    and @groups.entries.get(from)?.serial == origin.serial
    and @position(origin.member) == origin.position
}

spec fn Origin.sorts_before(self, other: Origin<M>) -> Bool {
  (@serial, @position) < (other.serial, other.position)
}

// Two members never tie, since no two groups are the same age.
proof fn origins_are_ranked<G: Key + Copy + Owned, M: Key + Copy + Owned>(
  roster: Roster<G, M>,
  a: Origin<M>,
  b: Origin<M>,
) {
  require roster.is_origin(a), roster.is_origin(b), a.member != b.member, not b.sorts_before(a)
  claim roster.comes_before(a.member, b.member)
}

proof fn sorted_origins_are_in_sequence<G: Key + Copy + Owned, M: Key + Copy + Owned>(
  roster: Roster<G, M>,
  members: [M],
  origins: [Origin<M>],
) {
  spec sorted = origins.map(origin => origin.member)

  require is_permutation(sorted, members), every member in members { members.count_of(member) == 1 }
  require every origin in origins { roster.is_origin(origin) }
  require every i, later in origins {
    every j in 0..i { not later.sorts_before(origins[j]) }
  }

  claim roster.is_in_sequence(sorted)

  prove every i, later in sorted {
    every j in 0..i { roster.comes_before(sorted[j], later) }
  } by {
    // A member that was there twice would be counted twice, in `members` too.
    permutation_count_of(sorted, members, later)
    if sorted[j] == later { count_of_repeated(sorted, j, i) }

    // So these two differ, and the one that sorts first comes first.
    origins_are_ranked(roster, origins[j], origins[i])
  }
}

// Whether a seat says where its member came from, and is ranked for where it goes.
spec fn Roster.is_seat(self, key: G, batch: [Transfer<G, M>], seat: Seat<M>) -> Bool {
  @is_origin(seat.origin)
    and if spot_of(batch, seat.origin.member) is some(spot) {
      @is_rank_of(key, batch, spot, seat.rank)
    } else {
      @owners.entries.get(seat.origin.member) == key
        and seat.rank == (seat.origin.position, own_side)
    }
}

spec fn Roster.is_rank_of(
  self,
  key: G,
  batch: [Transfer<G, M>],
  spot: Spot<M>,
  rank: Rank,
) -> Bool {
  (at, side) = rank
  match spot {
    :first => at == -1 and side == back_side
    :last => at == @held_by(key).size and side == back_side
    :at(index) => is_numbered(@held_by(key), batch, index, at) and side == numbered_side
    :before(anchor) => @owner(anchor) == key and @position(anchor) == at and side == front_side
    :after(anchor) => @owner(anchor) == key and @position(anchor) == at and side == back_side
  }
}

// Whether `at` is the last position that's behind just `index` of the members that stay.
spec fn is_numbered<G: Owned, M: Key + Owned>(
  members: [M],
  batch: [Transfer<G, M>],
  index: Int,
  at: Int,
) -> Bool {
  0 <= at <= members.size
    and staying_in_first(members, at, batch) == index
    and (at == members.size or not moves(batch, members[at]))
}

// Counting the members that stay is the same as comparing positions.
proof fn numbered_spot_divides<G: Owned, M: Key + Owned>(
  members: [M],
  batch: [Transfer<G, M>],
  index: Int,
  at: Int,
  other: Int,
) {
  require is_numbered(members, batch, index, at)
  claim if 0 <= other <= members.size {
    (staying_in_first(members, other, batch) <= index) == (other <= at)
  }
}

// A member is ahead of a spot exactly when its rank is lower.
proof fn rank_divides<G: Key + Copy + Owned, M: Key + Copy + Owned>(
  roster: Roster<G, M>,
  key: G,
  batch: [Transfer<G, M>],
  spot: Spot<M>,
  rank: Rank,
  member: M,
  at: Int,
) {
  require roster.is_rank_of(key, batch, spot, rank)
  require roster.owner(member) == key, roster.position(member) == at
  claim roster.is_ahead_of_spot(batch, member, spot)
    == (at < rank.0 or (at == rank.0 and rank.1 == back_side))

  if spot is :at(index) {
    numbered_spot_divides(roster.held_by(key), batch, index, rank.0, at + 1)
  }
}

proof fn spots_are_ranked<G: Key + Copy + Owned, M: Key + Copy + Owned>(
  roster: Roster<G, M>,
  key: G,
  batch: [Transfer<G, M>],
  one: Spot<M>,
  rank: Rank,
  other: Spot<M>,
  other_rank: Rank,
) {
  require roster.is_rank_of(key, batch, one, rank), roster.is_rank_of(key, batch, other, other_rank)
  require one != other, roster.is_spot_ahead(batch, one, other)
  claim rank < other_rank

  if one is :before(anchor) | :after(anchor) {
    rank_divides(roster, key, batch, other, other_rank, anchor, rank.0)
  }

  if other is :before(anchor) | :after(anchor) {
    rank_divides(roster, key, batch, one, rank, anchor, other_rank.0)
  }

  if one is :at(index) {
    numbered_spot_divides(roster.held_by(key), batch, index, rank.0, other_rank.0)
  }
}

spec fn Seat.sorts_before(self, other: Seat<M>) -> Bool {
  @rank < other.rank or (@rank == other.rank and @origin.sorts_before(other.origin))
}

proof fn seats_are_ranked<G: Key + Copy + Owned, M: Key + Copy + Owned>(
  roster: Roster<G, M>,
  key: G,
  batch: [Transfer<G, M>],
  a: Seat<M>,
  b: Seat<M>,
) {
  require roster.is_seat(key, batch, a), roster.is_seat(key, batch, b)
  require roster.belongs_ahead(batch, a.origin.member, b.origin.member)
  claim a.sorts_before(b)

  if spot_of(batch, a.origin.member) is some(one) {
    if spot_of(batch, b.origin.member) is some(other) {
      if one != other {
        spots_are_ranked(roster, key, batch, one, a.rank, other, b.rank)
      } else {
        // A spot has only one rank, so where the two came from decides.
        prove a.rank == b.rank
      }
    } else {
      rank_divides(roster, key, batch, one, a.rank, b.origin.member, b.origin.position)
    }
  } else if spot_of(batch, b.origin.member) is some(other) {
    rank_divides(roster, key, batch, other, b.rank, a.origin.member, a.origin.position)
  }
}

proof fn sorted_seats_are_in_order<G: Key + Copy + Owned, M: Key + Copy + Owned>(
  roster: Roster<G, M>,
  key: G,
  batch: [Transfer<G, M>],
  seats: [Seat<M>],
) {
  require every seat in seats { roster.is_seat(key, batch, seat) }
  require every i, later in seats {
    every j in 0..i { not later.sorts_before(seats[j]) }
  }

  claim roster.is_in_order(batch, seats.map(seat => seat.origin.member))

  prove every i, later in seats {
    every j in 0..i {
      not roster.belongs_ahead(batch, later.origin.member, seats[j].origin.member)
    }
  } by {
    seats_are_ranked(roster, key, batch, later, seats[j])
  }
}

// Whether a member stays in this group, or goes to a spot that isn't beside a stranger.
spec fn Roster.has_place_in(self, key: G, batch: [Transfer<G, M>], member: M) -> Bool {
  match spot_of(batch, member) {
    none => @owner(member) == key
    some(:before(anchor) | :after(anchor)) => @owner(anchor) == key
    else => true
  }
}

// Of two members that end in the same group, one belongs ahead of the other.
proof fn one_belongs_ahead<G: Key + Copy + Owned, M: Key + Copy + Owned>(
  roster: Roster<G, M>,
  batch: [Transfer<G, M>],
  key: G,
  a: M,
  b: M,
) {
  require a != b, roster.owner(a) is not none, roster.owner(b) is not none
  require roster.has_place_in(key, batch, a), roster.has_place_in(key, batch, b)
  claim roster.belongs_ahead(batch, a, b) or roster.belongs_ahead(batch, b, a)

  // Two that go to the same spot never tie, since no two groups are the same age.
  prove if roster.owner(a) == roster.owner(b) {
    roster.is_ahead(a, b) or roster.is_ahead(b, a)
  } else {
    roster.is_in_older_group(a, b) or roster.is_in_older_group(b, a)
  }
}

// If every lineup is in order, so is every pair of members.
proof fn all_are_in_place<G: Key + Copy + Owned, M: Key + Copy + Owned>(
  before: Roster<G, M>,
  after: Roster<G, M>,
  batch: [Transfer<G, M>],
  transfers: Map<M, Transfer<G, M>>,
  updates: Map<G, Update<M>>,
) {
  require is_index_of(transfers, batch), before.are_updates(updates, transfers)
  require every key, update in updates {
    before.is_in_order(batch, before.lineup_after(key, update))
  }

  require every transfer in batch {
    before.has_spot(transfer.to, transfer.spot, before.staying(transfer.to, batch))
  }

  require after.has_stored(before, transfers, updates)
  claim after.is_ordered_by(batch, before)

  prove every a: M {
    every b: M {
      if after.owner(a) is some(key) and after.owner(b) == key {
        after.is_ahead(a, b) == before.belongs_ahead(batch, a, b)
      }
    }
  } by {
    index_agrees(transfers, batch)
    if after.owner(a) is some(group) {
      if updates.has(group) {
        if a != b { one_belongs_ahead(before, batch, group, a, b) }
        pair_is_in_place(before, after, batch, group, a, b)
      } else {
        prove not transfers.has(a) and not transfers.has(b)
        prove before.owner(a) == group and before.owner(b) == group
        unfold before.belongs_ahead(batch, a, b)
      }
    }
  }
}

proof fn pair_is_in_place<G: Key + Copy + Owned, M: Key + Copy + Owned>(
  before: Roster<G, M>,
  after: Roster<G, M>,
  batch: [Transfer<G, M>],
  key: G,
  a: M,
  b: M,
) {
  require after.owner(a) == key, after.owner(b) == key
  require before.is_in_order(batch, after.held_by(key))
  require a == b or before.belongs_ahead(batch, a, b) or before.belongs_ahead(batch, b, a)
  claim after.is_ahead(a, b) == before.belongs_ahead(batch, a, b)
}

// It follows that those who go together keep their order.
proof fn order_is_kept<G: Key + Copy + Owned, M: Key + Copy + Owned>(
  before: Roster<G, M>,
  after: Roster<G, M>,
  batch: [Transfer<G, M>],
  transfers: Map<M, Transfer<G, M>>,
) {
  require is_index_of(transfers, batch), after.is_ordered_by(batch, before)
  require every member: M { after.owner(member) == before.owner_after(member, transfers) }
  claim every a: M {
    every b: M {
      if before.is_ahead(a, b) and go_together(batch, a, b) { after.is_ahead(a, b) }
    }
  } by {
    index_agrees(transfers, batch)
  }
}

// The definitions and lemmas that only the proofs of batches.stet use.

part of roster

// Whether each entry is that member's true position.
spec fn Roster.are_positions(self, positions: Map<M, Int>) -> Bool {
  every member, at in positions { @position(member) == at }
}

// Whether a seat says where its member came from.
spec fn Roster.has_origin_of(self, seat: Seat<M>) -> Bool {
  @owners.get(seat.member) is some(key)
    and @groups.get(key)?.serial == seat.serial
    and @position(seat.member) == seat.position
}

// Whether no member has overtaken one that has the same spot, or that stays as it does.
spec fn Roster.keeps_order(self, transfers: Map<M, Transfer<G, M>>, lineup: [M]) -> Bool {
  every i, later in lineup {
    every j in 0..i {
      not (@is_ahead(later, lineup[j])
        and transfers.get(later)?.spot == transfers.get(lineup[j])?.spot)
    }
  }
}

spec fn Roster.is_plan_for(self, plan: Plan<G, M>, batch: [Transfer<G, M>]) -> Bool {
  is_index_of(plan.transfers, batch)
    and @are_arrivals(plan.arrivals, plan.transfers)
    and every key: G {
      (plan.arrivals.get(key)?.size else 0) == batch.count(transfer => transfer.to == key)
    }
}

// Whether the map has just the batch's transfers, each under its member.
spec fn is_index_of<G: Key + Owned, M: Key + Owned>(
  transfers: Map<M, Transfer<G, M>>,
  batch: [Transfer<G, M>],
) -> Bool {
  (every transfer in batch { transfers.get(transfer.member) == transfer })
    and every member, transfer in transfers { transfer.member == member and batch.has(transfer) }
}

// Whether each group that's touched has a list of exactly those who go to it.
spec fn Roster.are_arrivals(
  self,
  arrivals: Map<G, List<M>>,
  transfers: Map<M, Transfer<G, M>>,
) -> Bool {
  (every member, transfer in transfers {
    @owners.get(member) is some(from) and arrivals.has(from) and arrivals.has(transfer.to)
  })
    and every key, members in arrivals {
      @groups.has(key) and arrives_once(members, key, transfers)
    }
}

spec fn arrives_once<G: Key + Owned, M: Key + Owned>(
  arrivals: [M],
  key: G,
  transfers: Map<M, Transfer<G, M>>,
) -> Bool {
  every member: M {
    arrivals.count_of(member) == Int(transfers.get(member) is some(transfer) and transfer.to == key)
  }
}

// Whether a lineup has each of the group's future members once, and nobody else.
spec fn Roster.is_lineup(self, key: G, transfers: Map<M, Transfer<G, M>>, lineup: [M]) -> Bool {
  every member: M {
    lineup.count_of(member)
      == if transfers.get(member) is some(transfer) {
        Int(transfer.to == key)
      } else {
        Int(@owners.get(member) == key)
      }
  }
}

// Whether each group that's touched has a lineup, which is within its limits.
spec fn Roster.are_lineups(
  self,
  lineups: Map<G, List<M>>,
  transfers: Map<M, Transfer<G, M>>,
) -> Bool {
  (every member, transfer in transfers {
    @owners.get(member) is some(from) and lineups.has(from) and lineups.has(transfer.to)
  })
    and every key, lineup in lineups {
      @groups.get(key) is some(group)
        and group.limits.allows(lineup.size)
        and @is_lineup(key, transfers, lineup)
    }
}

spec fn Roster.owner_after(self, member: M, transfers: Map<M, Transfer<G, M>>) -> G? {
  if transfers.get(member) is some(transfer) { transfer.to } else { @owners.get(member) }
}

// A plan and its batch agree on who stays, and everyone does in a group that the plan doesn't
// touch.
proof fn staying_is_counted<G: Key + Copy + Owned, M: Key + Copy + Owned>(
  roster: Roster<G, M>,
  batch: [Transfer<G, M>],
  plan: Plan<G, M>,
) {
  require is_index_of(plan.transfers, batch), roster.are_arrivals(plan.arrivals, plan.transfers)
  claim every key: G {
    roster.held_by(key).count(member => not plan.transfers.has(member))
      == roster.staying(key, batch)
  } by {
    count_same(
      roster.held_by(key),
      member => not plan.transfers.has(member),
      member => not moves(batch, member),
    )
  }

  claim every key: G {
    plan.arrivals.has(key) or roster.staying(key, batch) == roster.held_by(key).size
  }
}

// If no lineup lets a member overtake another, those that go together keep their order.
proof fn order_is_kept<G: Key + Copy + Owned, M: Key + Copy + Owned>(
  before: Roster<G, M>,
  after: Roster<G, M>,
  batch: [Transfer<G, M>],
  transfers: Map<M, Transfer<G, M>>,
) {
  require is_index_of(transfers, batch)
  require every member: M {
    if transfers.get(member) is some(transfer) {
      after.owner(member) == transfer.to
    } else {
      after.owner(member) == before.owner(member)
    }
  }

  require every key: G {
    identical(after.groups.get(key), before.groups.get(key))
      or before.keeps_order(transfers, after.held_by(key))
  }

  claim every a: M {
    every b: M {
      if before.is_ahead(a, b) and go_together(batch, a, b) { after.is_ahead(a, b) }
    }
  } by {
    prove transfers.get(a)?.spot == transfers.get(b)?.spot
      and transfers.get(a)?.to == transfers.get(b)?.to
    if after.owner(a) is some(key) {
      if identical(after.groups.get(key), before.groups.get(key)) {
        prove before.owner(a) == key
      } else {
        stays_ahead(before, after, transfers, key, a, b)
      }
    }
  }
}

proof fn stays_ahead<G: Key + Copy + Owned, M: Key + Copy + Owned>(
  before: Roster<G, M>,
  after: Roster<G, M>,
  transfers: Map<M, Transfer<G, M>>,
  key: G,
  a: M,
  b: M,
) {
  require before.is_ahead(a, b), transfers.get(a)?.spot == transfers.get(b)?.spot
  require after.owner(a) == key,
    after.owner(b) == key,
    before.keeps_order(transfers, after.held_by(key))
  claim after.is_ahead(a, b)
}

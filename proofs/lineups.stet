// The definitions and lemmas that only the proofs of batches.stet use.

part of roster

// Whether each entry is that member's true position.
spec fn Roster.are_positions(self, positions: Map<M, Int>) -> Bool {
  every member, at in positions {
    @owners.entries.get(member) is some(key)
      and @groups.entries.get(key) is some(group)
      and group.members.find(member) == at
  }
}

// Whether the position is known of any member of the group that a spot is beside.
spec fn Roster.can_rank(self, key: G, spot: Spot<M>, positions: Map<M, Int>) -> Bool {
  if spot is :before(anchor) | :after(anchor) {
    positions.has(anchor) or @owners.entries.get(anchor) != key
  } else {
    true
  }
}

spec fn Roster.is_plan_for(self, plan: Plan<G, M>, batch: [Transfer<G, M>]) -> Bool {
  is_index_of(plan.transfers, batch)
    and @are_arrivals(plan.arrivals, plan.transfers)
    and @are_rearranged(plan.rearranged, plan.transfers)
    and @are_positions(plan.positions)
    and (every transfer in batch {
      plan.positions.has(transfer.member) and @can_rank(transfer.to, transfer.spot, plan.positions)
    })
    and every key: G {
      (plan.arrivals.get(key)?.size else 0) == batch.count(transfer => transfer.to == key)
    }
}

// Whether the map has just the batch's transfers, each under its member.
spec fn is_index_of<G: Key + Owned, M: Key + Owned>(
  transfers: Map<M, Transfer<G, M>>,
  batch: [Transfer<G, M>],
) -> Bool {
  (every transfer in batch { transfers.get(transfer.member) == transfer })
    and every member, transfer in transfers { transfer.member == member and batch.has(transfer) }
}

// Whether each group that's touched has a list of exactly those who go to it.
spec fn Roster.are_arrivals(
  self,
  arrivals: Map<G, List<M>>,
  transfers: Map<M, Transfer<G, M>>,
) -> Bool {
  (every member, transfer in transfers {
    @owners.entries.get(member) is some(from) and arrivals.has(from) and arrivals.has(transfer.to)
  })
    and every key, members in arrivals {
      @groups.entries.has(key) and arrives_once(members, key, transfers)
    }
}

// Whether the other groups lose nobody, and only gain members at their ends.
spec fn Roster.are_rearranged(self, keys: Set<G>, transfers: Map<M, Transfer<G, M>>) -> Bool {
  every member, transfer in transfers {
    @owners.entries.get(member) is some(from)
      and keys.has(from)
      and (transfer.spot is :last or keys.has(transfer.to))
  }
}

spec fn arrives_once<G: Key + Owned, M: Key + Owned>(
  arrivals: [M],
  key: G,
  transfers: Map<M, Transfer<G, M>>,
) -> Bool {
  every member: M {
    arrivals.count_of(member) == Int(transfers.get(member) is some(transfer) and transfer.to == key)
  }
}

// All that a group will hold, once its update is stored.
spec fn Roster.lineup_after(self, key: G, update: Update<M>) -> [M] {
  group = @groups.entries.get(key) else return []
  update.applied_to(group.members)
}

spec fn Update.applied_to(self, held: [M]) -> [M] {
  match self {
    :rearrange(lineup) => lineup
    :append(tail) => held + tail
  }
}

spec fn Group.has_update(self, update: Update<M>, was: Group<M>) -> Bool {
  identical(@members, update.applied_to(was.members))
    and @serial == was.serial
    and @limits == was.limits
}

// Whether a lineup has each of the group's future members once, and nobody else.
spec fn Roster.is_lineup(self, key: G, transfers: Map<M, Transfer<G, M>>, lineup: [M]) -> Bool {
  every member: M {
    lineup.count_of(member)
      == if transfers.get(member) is some(transfer) {
        Int(transfer.to == key)
      } else {
        Int(@owners.entries.get(member) == key)
      }
  }
}

// Whether an update leaves a group with just the lineup that the batch asks for.
spec fn Roster.is_update(
  self,
  key: G,
  update: Update<M>,
  batch: [Transfer<G, M>],
  transfers: Map<M, Transfer<G, M>>,
) -> Bool {
  lineup = @lineup_after(key, update)
  @is_lineup(key, transfers, lineup)
    and lineup.size == @size_after(key, batch)
    and @is_in_order(batch, lineup)
}

// Whether each group that's touched has an update, which leaves it within its limits.
spec fn Roster.are_updates(
  self,
  updates: Map<G, Update<M>>,
  transfers: Map<M, Transfer<G, M>>,
) -> Bool {
  (every member, transfer in transfers {
    @owners.entries.get(member) is some(from) and updates.has(from) and updates.has(transfer.to)
  })
    and every key, update in updates {
      @groups.entries.get(key) is some(group)
        and group.limits.admits(@lineup_after(key, update).size)
        and @is_lineup(key, transfers, @lineup_after(key, update))
    }
}

spec fn Roster.owner_after(self, member: M, transfers: Map<M, Transfer<G, M>>) -> G? {
  if transfers.get(member) is some(transfer) { transfer.to } else { @owners.entries.get(member) }
}

// Whether the updates and their members' owners are stored, and the other groups are as they were.
spec fn Roster.has_stored(
  self,
  before: Roster<G, M>,
  transfers: Map<M, Transfer<G, M>>,
  updates: Map<G, Update<M>>,
) -> Bool {
  (every member: M { @owner(member) == before.owner_after(member, transfers) }) and every key: G {
    if updates.get(key) is some(update) {
      @held_by(key) == before.lineup_after(key, update)
    } else {
      identical(@groups.entries.get(key), before.groups.entries.get(key))
    }
  }
}

// A plan and its batch agree on who stays, and everyone does in a group that the plan doesn't
// touch.
proof fn staying_is_counted<G: Key + Copy + Owned, M: Key + Copy + Owned>(
  roster: Roster<G, M>,
  batch: [Transfer<G, M>],
  plan: Plan<G, M>,
) {
  require is_index_of(plan.transfers, batch), roster.are_arrivals(plan.arrivals, plan.transfers)
  claim every key: G {
    roster.held_by(key).count(member => not plan.transfers.has(member))
      == roster.staying(key, batch)
  } by {
    count_same(
      roster.held_by(key),
      member => not plan.transfers.has(member),
      member => not moves(batch, member),
    )
  }

  claim every key: G {
    plan.arrivals.has(key) or roster.staying(key, batch) == roster.held_by(key).size
  }
}

// Each of a group's arrivals is sent there by one of the batch's transfers.
proof fn arrivals_are_planned<G: Key + Copy + Owned, M: Key + Copy + Owned>(
  roster: Roster<G, M>,
  key: G,
  batch: [Transfer<G, M>],
  plan: Plan<G, M>,
) {
  require roster.is_plan_for(plan, batch), plan.arrivals.has(key)
  claim every member in plan.arrivals[key] {
    plan.transfers.get(member) is some(transfer)
      and batch.has(transfer)
      and transfer.member == member
      and transfer.to == key
  }
}

// A group that isn't rearranged has its own members first, and then its arrivals in sequence.
proof fn tail_completes_lineup<G: Key + Copy + Owned, M: Key + Copy + Owned>(
  roster: Roster<G, M>,
  key: G,
  batch: [Transfer<G, M>],
  plan: Plan<G, M>,
  tail: [M],
) {
  require roster.is_plan_for(plan, batch), not plan.rearranged.has(key)
  require plan.arrivals.get(key) is some(arrivals) and is_permutation(tail, arrivals)
  require roster.is_in_sequence(tail)

  spec members = roster.held_by(key) + tail
  claim roster.is_lineup(key, plan.transfers, members) and roster.is_in_order(batch, members)
  claim members.size == roster.size_after(key, batch)
  claim every transfer in batch { transfer.to != key or transfer.spot is :last }

  index_agrees(plan.transfers, batch)
  staying_is_counted(roster, batch, plan)
  spec held = roster.held_by(key)
  prove every member in held { not plan.transfers.has(member) }

  // Everyone stays, and the tail is just the arrivals in another order.
  prove roster.staying(key, batch) == held.size
  prove tail.size == plan.arrivals[key].size by { permutation_size(tail, plan.arrivals[key]) }
  prove arrives_once(tail, key, plan.transfers) by {
    prove every member: M { tail.count_of(member) == plan.arrivals[key].count_of(member) } by {
      permutation_count_of(tail, plan.arrivals[key], member)
    }
  }

  prove every member in held { spot_of(batch, member) is none }
  prove every member in tail { spot_of(batch, member) is some(:last) }
  tail_is_in_order(roster, key, batch, tail)
}

proof fn tail_is_in_order<G: Key + Copy + Owned, M: Key + Copy + Owned>(
  roster: Roster<G, M>,
  key: G,
  batch: [Transfer<G, M>],
  tail: [M],
) {
  spec held = roster.held_by(key)

  require every member in held { spot_of(batch, member) is none }
  require every member in tail { spot_of(batch, member) is some(:last) }
  require roster.is_in_sequence(tail)

  claim roster.is_in_order(batch, held + tail)

  lookups_agree(roster, key)
  spec members = held + tail

  // Of any two, both were held, or one was held and one arrives, or both arrive.
  prove every i, later in members {
    every j in 0..i { not roster.belongs_ahead(batch, later, members[j]) }
  } by {
    unfold roster.belongs_ahead(batch, later, members[j])
    if i < held.size {
      prove later == held[i] and members[j] == held[j]
    } else if j < held.size {
      prove later == tail[i - held.size] and members[j] == held[j]
    } else {
      prove later == tail[i - held.size] and members[j] == tail[j - held.size]
      prove roster.comes_before(tail[j - held.size], tail[i - held.size])
    }
  }
}

proof fn index_agrees<G: Key + Owned, M: Key + Copy + Owned>(
  transfers: Map<M, Transfer<G, M>>,
  batch: [Transfer<G, M>],
) {
  require is_index_of(transfers, batch)
  claim every member: M { moves(batch, member) == transfers.has(member) }
  claim every member: M { spot_of(batch, member) == transfers.get(member)?.spot }
}

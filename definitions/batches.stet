// The definitions by which a batch claims when it's accepted, and whom it moves. order.stet has
// those for where each member ends up.

part of roster

// Whether a batch makes sense, and would leave every group within its limits.
pub spec fn Roster.can_transfer(self, batch: [Transfer<G, M>]) -> Bool {
  @can_arrange(batch) and every key, group in @groups.entries {
    @allows(key, @size_after(key, batch) - group.members.size)
  }
}

// Whether a batch makes sense, with limits ignored.
pub spec fn Roster.can_arrange(self, batch: [Transfer<G, M>]) -> Bool {
  @has_keys_for(batch) and every transfer in batch {
    @has_spot(transfer.to, transfer.spot, @staying(transfer.to, batch))
  }
}

// Whether a batch's members and groups all exist, and no member moves twice.
pub spec fn Roster.has_keys_for(self, batch: [Transfer<G, M>]) -> Bool {
  batch.all_distinct(transfer => transfer.member) and every transfer in batch {
    @owners.entries.has(transfer.member) and @groups.entries.has(transfer.to)
  }
}

// Whether a group has a spot, given how many of its members stay where they are.
pub spec fn Roster.has_spot(self, group: G, spot: Spot<M>, staying: Int) -> Bool {
  match spot {
    :first | :last => true
    :at(index) => 0 <= index <= staying
    :before(anchor) | :after(anchor) => @owner(anchor) == group
  }
}

pub spec fn Roster.size_after(self, group: G, batch: [Transfer<G, M>]) -> Int {
  @staying(group, batch) + batch.count(transfer => transfer.to == group)
}

// How many of a group's members the batch doesn't move.
pub spec fn Roster.staying(self, group: G, batch: [Transfer<G, M>]) -> Int {
  @held_by(group).count(member => not moves(batch, member))
}

pub spec fn moves<G: Owned, M: Key + Owned>(batch: [Transfer<G, M>], member: M) -> Bool {
  any transfer in batch { transfer.member == member }
}

// Whether two members both stay where they are, or both go to the same spot.
pub spec fn go_together<G: Key + Owned, M: Key + Owned>(
  batch: [Transfer<G, M>],
  a: M,
  b: M,
) -> Bool {
  (not moves(batch, a) and not moves(batch, b)) or any one in batch {
    one.member == a and any other in batch {
      other.member == b and other.to == one.to and other.spot == one.spot
    }
  }
}

// The batch that `move_all` stands for.
pub spec fn batch_of<G: Copy + Owned, M: Copy + Owned>(
  members: [M],
  to: G,
  spot: Spot<M>,
) -> [Transfer<G, M>] {
  members.map(member => Transfer { member, to, spot })
}

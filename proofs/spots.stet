// The lemmas that get the plainer claims of a batch from `is_ordered_by`.

part of roster

proof fn older_groups_go_first<G: Key + Copy + Owned, M: Key + Copy + Owned>(
  before: Roster<G, M>,
  after: Roster<G, M>,
  batch: [Transfer<G, M>],
  transfers: Map<M, Transfer<G, M>>,
) {
  require is_index_of(transfers, batch), after.is_ordered_by(batch, before)
  require every member: M { after.owner(member) == before.owner_after(member, transfers) }
  claim after.has_older_groups_first(batch, before)

  index_agrees(transfers, batch)
}

proof fn all_are_at_their_spots<G: Key + Copy + Owned, M: Key + Copy + Owned>(
  before: Roster<G, M>,
  after: Roster<G, M>,
  batch: [Transfer<G, M>],
  transfers: Map<M, Transfer<G, M>>,
) {
  require is_index_of(transfers, batch), after.is_ordered_by(batch, before)
  require every member: M { after.owner(member) == before.owner_after(member, transfers) }
  require before.can_transfer(batch)
  claim every transfer in batch { after.is_at_its_spot(transfer, batch, before) } by {
    if transfer.spot is :at(index) {
      is_at_numbered_spot(before, after, batch, transfers, transfer, index)
    } else {
      // The index has the same transfer for each member as the batch does.
      index_agrees(transfers, batch)
      is_at_named_spot(before, after, batch, transfers, transfer)
    }
  }
}

proof fn is_at_named_spot<G: Key + Copy + Owned, M: Key + Copy + Owned>(
  before: Roster<G, M>,
  after: Roster<G, M>,
  batch: [Transfer<G, M>],
  transfers: Map<M, Transfer<G, M>>,
  transfer: Transfer<G, M>,
) {
  require is_index_of(transfers, batch), after.is_ordered_by(batch, before)
  require every member: M { after.owner(member) == before.owner_after(member, transfers) }
  require batch.has(transfer), transfer.spot is not :at(_)
  require every member: M {
    if after.owner(member) == transfer.to { before.has_place_in(transfer.to, batch, member) }
  }

  claim after.is_at_its_spot(transfer, batch, before)

  index_agrees(transfers, batch)
  spec mover = transfer.member
  prove after.owner(mover) == transfer.to and spot_of(batch, mover) == transfer.spot
  prove every other: M {
    if before.has_place_in(transfer.to, batch, other) and spot_of(batch, other) != transfer.spot {
      match transfer.spot {
        :first => before.belongs_ahead(batch, mover, other)
        :last => before.belongs_ahead(batch, other, mover)
        :before(anchor) => moves(batch, anchor)
          or before.belongs_ahead(batch, other, mover) == before.belongs_ahead(batch, other, anchor)
        :after(anchor) => moves(batch, anchor)
          or before.belongs_ahead(batch, mover, other) == before.belongs_ahead(batch, anchor, other)
        :at(_) => true
      }
    }
  } by {
    if transfer.spot is :before(beside) | :after(beside) {
      if not moves(batch, beside) {
        goes_with_its_anchor(before, transfer.to, batch, mover, beside, other)
      }
    }
  }
}

// A member that goes beside one that stays has the same members on its far side.
proof fn goes_with_its_anchor<G: Key + Copy + Owned, M: Key + Copy + Owned>(
  roster: Roster<G, M>,
  key: G,
  batch: [Transfer<G, M>],
  mover: M,
  anchor: M,
  other: M,
) {
  require roster.owner(anchor) == key, spot_of(batch, anchor) is none
  require roster.has_place_in(key, batch, other), spot_of(batch, other) != spot_of(batch, mover)
  claim if spot_of(batch, mover) is some(:before(named)) and named == anchor {
    roster.belongs_ahead(batch, other, mover) == roster.belongs_ahead(batch, other, anchor)
  }

  claim if spot_of(batch, mover) is some(:after(named)) and named == anchor {
    roster.belongs_ahead(batch, mover, other) == roster.belongs_ahead(batch, anchor, other)
  }
}

proof fn is_at_numbered_spot<G: Key + Copy + Owned, M: Key + Copy + Owned>(
  before: Roster<G, M>,
  after: Roster<G, M>,
  batch: [Transfer<G, M>],
  transfers: Map<M, Transfer<G, M>>,
  transfer: Transfer<G, M>,
  index: Int,
) {
  require is_index_of(transfers, batch), after.is_ordered_by(batch, before)
  require every member: M { after.owner(member) == before.owner_after(member, transfers) }
  require batch.has(transfer), transfer.spot is :at(asked) and asked == index
  require 0 <= index <= before.staying(transfer.to, batch)
  claim after.is_at_its_spot(transfer, batch, before)

  index_agrees(transfers, batch)
  lookups_agree(before, transfer.to)
  spec members = before.held_by(transfer.to)
  prove every at, other in members {
    moves(batch, other)
      or after.is_ahead(other, transfer.member)
        == (staying_in_first(members, at + 1, batch) <= index)
  }

  first_stayers_are_counted(
    members,
    members.size,
    batch,
    index,
    other => not moves(batch, other) and after.is_ahead(other, transfer.member),
  )
}

// A test that picks out the first `index` of those who stay is passed by that many.
proof fn first_stayers_are_counted<G: Owned, M: Key + Owned>(
  members: [M],
  end: Int,
  batch: [Transfer<G, M>],
  index: Int,
  is_picked: fn(M) -> Bool,
) {
  require 0 <= end <= members.size, index >= 0
  require every at, member in members {
    is_picked(member)
      == (not moves(batch, member) and staying_in_first(members, at + 1, batch) <= index)
  }

  claim members[..end].count(is_picked) == min(index, staying_in_first(members, end, batch))

  if end > 0 {
    first_stayers_are_counted(members, end - 1, batch, index, is_picked)
  }
}

// The lemmas which show that a step does the same to a roster as to a part of it, if that part has
// everything that the step names.

part of roster

spec fn Roster.is_enough_for(self, step: Step<G, M>, whole: Roster<G, M>) -> Bool {
  @is_part_of(whole)
    and (every key: G {
      if step.names_group(key) { whole.has_same_group(self, key) }
    })
    and every member: M {
      if step.names_member(member) { @owner(member) == whole.owner(member) }
    }
}

spec fn Roster.is_part_of(self, whole: Roster<G, M>) -> Bool {
  @next_serial == whole.next_serial
    and every key, _ in @groups.entries { whole.has_same_group(self, key) }
}

// Whether `whole` has the keys that a batch names just where this does.
spec fn Roster.is_enough_for_batch(self, batch: [Transfer<G, M>], whole: Roster<G, M>) -> Bool {
  @is_part_of(whole) and every transfer in batch {
    whole.has_same_group(self, transfer.to)
      and @owner(transfer.member) == whole.owner(transfer.member)
  }
}

// Whether the groups of `part` have become those of `next_part`, and the others are as they were.
spec fn Roster.has_changed_as(
  self,
  whole: Roster<G, M>,
  part: Roster<G, M>,
  next_part: Roster<G, M>,
) -> Bool {
  every key: G {
    if part.groups.entries.has(key) or next_part.groups.entries.has(key) {
      @has_same_group(next_part, key)
    } else {
      @has_same_group(whole, key)
    }
  }
}

proof fn owners_agree<G: Key + Copy + Owned, M: Key + Copy + Owned>(
  part: Roster<G, M>,
  whole: Roster<G, M>,
) {
  require part.is_part_of(whole)
  claim every member: M {
    part.owner(member)
      == if whole.owner(member) is some(key) and part.groups.entries.has(key) {
        some(key)
      } else {
        none
      }
  }
}

proof fn same_answer<G: Key + Copy + Owned, M: Key + Copy + Owned>(
  part: Roster<G, M>,
  whole: Roster<G, M>,
  step: Step<G, M>,
) {
  require part.is_enough_for(step, whole)
  claim whole.can_make(step) == part.can_make(step)
  claim every refusal: Refusal<G, M> {
    if part.is_bad_step(refusal, step) { whole.is_bad_step(refusal, step) }
  }

  owners_agree(part, whole)
  if step is :transfer(batch) { same_answer_to_batch(part, whole, batch) }
  if step is :move_all(members, to, spot) {
    same_answer_to_batch(part, whole, batch_of(members, to, spot))
  }
}

proof fn same_answer_to_batch<G: Key + Copy + Owned, M: Key + Copy + Owned>(
  part: Roster<G, M>,
  whole: Roster<G, M>,
  batch: [Transfer<G, M>],
) {
  require part.is_enough_for_batch(batch, whole)
  claim whole.can_arrange(batch) == part.can_arrange(batch)
  claim every refusal: Refusal<G, M> {
    if refusal.sized_group() is none and part.is_bad_batch(refusal, batch) {
      whole.is_bad_batch(refusal, batch)
    }
  }

  owners_agree(part, whole)
}

proof fn same_result<G: Key + Copy + Owned, M: Key + Copy + Owned>(
  part: Roster<G, M>,
  next_part: Roster<G, M>,
  whole: Roster<G, M>,
  next: Roster<G, M>,
  step: Step<G, M>,
) {
  require part.is_enough_for(step, whole), part.can_make(step)
  require next_part.has_made(step, part), next.has_made(step, whole)
  claim next.next_serial == next_part.next_serial and next.has_changed_as(whole, part, next_part)

  owners_agree(part, whole)
  prove every key: G {
    next.members(key)
      == if part.groups.entries.has(key) or next_part.groups.entries.has(key) {
        next_part.members(key)
      } else {
        whole.members(key)
      }
  } by {
    if step is :transfer(batch) {
      same_lineup(part, next_part, whole, next, batch, key)
    } else if step is :move_all(members, to, spot) {
      same_lineup(part, next_part, whole, next, batch_of(members, to, spot), key)
    } else {
      prove next.members(key) == whole.members_after(step, key)
      prove next_part.members(key) == part.members_after(step, key)
    }
  }
}

proof fn same_lineup<G: Key + Copy + Owned, M: Key + Copy + Owned>(
  part: Roster<G, M>,
  next_part: Roster<G, M>,
  whole: Roster<G, M>,
  next: Roster<G, M>,
  batch: [Transfer<G, M>],
  key: G,
) {
  require part.is_enough_for_batch(batch, whole), part.can_arrange(batch)
  require next_part.has_transferred(batch, part), next.has_transferred(batch, whole)
  claim next.held_by(key)
    == if part.groups.entries.has(key) { next_part.held_by(key) } else { whole.held_by(key) }

  owners_agree(part, whole)
  if part.groups.entries.has(key) {
    prove every a: M {
      every b: M {
        if next.owner(a) == key and next.owner(b) == key {
          next.is_ahead(a, b) == next_part.is_ahead(a, b)
        }
      }
    } by {
      if next.owner(a) == key and next.owner(b) == key { same_order(part, whole, batch, a, b) }
    }

    order_decides_lineup(next, next_part, key)
  } else {
    prove every member: M { (next.owner(member) == key) == (whole.owner(member) == key) }

    order_decides_lineup(next, whole, key)
  }
}

proof fn same_order<G: Key + Copy + Owned, M: Key + Copy + Owned>(
  part: Roster<G, M>,
  whole: Roster<G, M>,
  batch: [Transfer<G, M>],
  a: M,
  b: M,
) {
  require part.is_part_of(whole), part.can_arrange(batch)
  require part.owner(a) is not none, part.owner(b) is not none
  claim whole.belongs_ahead(batch, a, b) == part.belongs_ahead(batch, a, b)

  owners_agree(part, whole)

  // With some keys, the search needs the definition's parts one at a time.
  prove whole.is_ahead(a, b) == part.is_ahead(a, b)
  prove whole.is_in_older_group(a, b) == part.is_in_older_group(a, b)
  if spot_of(batch, b) is some(spot) { same_side(part, whole, batch, a, spot) }
  if spot_of(batch, a) is some(spot) { same_side(part, whole, batch, b, spot) }
  if spot_of(batch, a) is some(one) and spot_of(batch, b) is some(other) {
    if one is :before(anchor) | :after(anchor) { same_side(part, whole, batch, anchor, other) }
    if other is :before(anchor) | :after(anchor) { same_side(part, whole, batch, anchor, one) }
    prove whole.is_spot_ahead(batch, one, other) == part.is_spot_ahead(batch, one, other)
  }

  unfold whole.belongs_ahead(batch, a, b)
  unfold part.belongs_ahead(batch, a, b)
}

proof fn same_side<G: Key + Copy + Owned, M: Key + Copy + Owned>(
  part: Roster<G, M>,
  whole: Roster<G, M>,
  batch: [Transfer<G, M>],
  member: M,
  spot: Spot<M>,
) {
  require part.is_part_of(whole), part.owner(member) is not none
  claim whole.is_ahead_of_spot(batch, member, spot) == part.is_ahead_of_spot(batch, member, spot)

  owners_agree(part, whole)
}

// A group's members, and the order of every two of them, decide its list.
proof fn order_decides_lineup<G: Key + Copy + Owned, M: Key + Copy + Owned>(
  one: Roster<G, M>,
  other: Roster<G, M>,
  key: G,
) {
  require every member: M { (one.owner(member) == key) == (other.owner(member) == key) }
  require every a: M {
    every b: M {
      if one.owner(a) == key and one.owner(b) == key { one.is_ahead(a, b) == other.is_ahead(a, b) }
    }
  }

  claim one.held_by(key) == other.held_by(key)

  same_counts_same_size(one.held_by(key), other.held_by(key))
  same_start(one, other, key, one.held_by(key).size)
}

proof fn same_start<G: Key + Copy + Owned, M: Key + Copy + Owned>(
  one: Roster<G, M>,
  other: Roster<G, M>,
  key: G,
  count: Int,
) {
  require every member: M { (one.owner(member) == key) == (other.owner(member) == key) }
  require every a: M {
    every b: M {
      if one.owner(a) == key and one.owner(b) == key { one.is_ahead(a, b) == other.is_ahead(a, b) }
    }
  }

  require 0 <= count <= one.held_by(key).size, count <= other.held_by(key).size
  claim every at in 0..count { one.held_by(key)[at] == other.held_by(key)[at] }

  if count > 0 {
    same_start(one, other, key, count - 1)
    lookups_agree(one, key)
    lookups_agree(other, key)
    spec a = one.held_by(key)[count - 1]
    spec b = other.held_by(key)[count - 1]
    prove not other.is_ahead(a, b)
    prove not one.is_ahead(b, a)
    prove a == b
  }
}

// The ordinary changes look for a spot in the group's list, and `can_make` goes by the lookups.
proof fn spots_agree<G: Key + Copy + Owned, M: Key + Copy + Owned>(
  roster: Roster<G, M>,
  step: Step<G, M>,
) {
  claim if step is :add(_, group, spot)
      | :move(_, group, spot)
      | :split(group, spot, _, _)
      | :merge(_, group, spot) {
    (spot.index_in(roster.held_by(group)) is not none)
      == roster.has_spot(group, spot, roster.held_by(group).size)
  }

  claim if step is :move(member, group, spot) and roster.owner(member) == group {
    (spot.index_for(member, roster.held_by(group)) is not none)
      == roster.has_spot(group, spot, roster.held_by(group).size - 1)
  }
}

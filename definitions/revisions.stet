// The definitions by which a revision claims what it does and what it reports.

part of roster

// Whether this is what `start` becomes if the steps are made one by one, with limits ignored. Its
// own limits don't matter.
pub spec fn Roster.is_after(self, steps: [Step<G, M>], start: Roster<G, M>) -> Bool {
  last = steps.last() else return @has_groups_of(start)
  any before: Roster<G, M> {
    before.is_after(steps[..steps.size - 1], start)
      and before.can_make(last)
      and @has_made(last, before)
  }
}

// Whether the two have the same groups, with the same members and ages.
pub spec fn Roster.has_groups_of(self, other: Roster<G, M>) -> Bool {
  @next_serial == other.next_serial and every key: G { @has_same_group(other, key) }
}

// Whether both lack a group, or have it with the same members and age.
pub spec fn Roster.has_same_group(self, other: Roster<G, M>, key: G) -> Bool {
  @members(key) == other.members(key) and @serial(key) == other.serial(key)
}

// Whether each step can be made on the roster as the earlier ones leave it.
pub spec fn Roster.can_make_all(self, steps: [Step<G, M>]) -> Bool {
  every at, step in steps {
    every before: Roster<G, M> {
      if before.is_after(steps[..at], self) { before.can_make(step) }
    }
  }
}

// The limits that a group has after the steps, if it exists then.
pub spec fn Roster.limits_after(self, steps: [Step<G, M>], group: G) -> Limits? {
  last = steps.last() else return @limits(group)
  last.limits_for(group) else @limits_after(steps[..steps.size - 1], group)
}

// Whether a group is gone, or is within the limits that the steps leave it with.
pub spec fn Roster.ends_within_limits(
  self,
  group: G,
  steps: [Step<G, M>],
  start: Roster<G, M>,
) -> Bool {
  @members(group) is not some(members)
    or (start.limits_after(steps, group) is some(limits) and limits.admits(members.size))
}

// Whether a refusal is true of a revision and the roster that it starts from.
pub spec fn Roster.is_bad_revision(
  self,
  refusal: RevisionRefusal<G, M>,
  steps: [Step<G, M>],
) -> Bool {
  match refusal {
    :bad_step(number, reason) => 1 <= number <= steps.size
      and @can_make_all(steps[..number - 1])
      and every before: Roster<G, M> {
        if before.is_after(steps[..number - 1], self) {
          not before.can_make(steps[number - 1]) and before.is_bad_step(reason, steps[number - 1])
        }
      }
    :bad_sizes(refusals) => refusals.size > 0 and @can_make_all(steps) and every end: Roster<G, M> {
      if end.is_after(steps, self) { end.are_bad_sizes(refusals, steps, self) }
    }
  }
}

// Whether there's one true refusal for each group that ends outside its limits, oldest first.
pub spec fn Roster.are_bad_sizes(
  self,
  refusals: [Refusal<G, M>],
  steps: [Step<G, M>],
  start: Roster<G, M>,
) -> Bool {
  (every refusal in refusals {
    refusal.sized_group() is some(group)
      and @members(group) is some(members)
      and start.limits_after(steps, group) is some(limits)
      and refusal.is_bad_size(group, limits, members.size)
  })
    and (every group: G {
      @ends_within_limits(group, steps, start)
        or any refusal in refusals { refusal.sized_group() == group }
    })
    and @are_oldest_first(refusals)
}

pub spec fn Roster.are_oldest_first(self, refusals: [Refusal<G, M>]) -> Bool {
  every i, later in refusals {
    every j in 0..i {
      refusals[j].sized_group() is some(a) and later.sized_group() is some(b) and @is_older(a, b)
    }
  }
}

pub spec fn Refusal.sized_group(self) -> G? {
  if self is :too_many(group, _, _) | :too_few(group, _, _) { group } else { none }
}

// Whether a step can be made, with limits ignored.
pub spec fn Roster.can_make(self, step: Step<G, M>) -> Bool {
  match step {
    :add_group(group, _, members) => @members(group) is none and @are_new(members)
    :set_limits(group, _) | :remove_group(group, :hand_back) | :clear_group(group) =>
      @members(group) is not none
    :add(member, to, spot) => @owner(member) is none and @has_place(to, spot, 0)
    :remove(member) => @owner(member) is not none
    :move(member, to, spot) =>
      @owner(member) is some(from) and @has_place(to, spot, Int(from == to))
    :move_all(members, to, spot) => if members.is_empty() {
      @has_place(to, spot, 0)
    } else {
      @can_arrange(batch_of(members, to, spot))
    }
    :transfer(batch) => @can_arrange(batch)
    :swap(a, b) => @owner(a) is not none and @owner(b) is not none
    :split(group, spot, into, _) => @has_place(group, spot, 0) and @members(into) is none
    :merge(group, into, spot) =>
      @members(group) is not none and group != into and @has_place(into, spot, 0)
    :remove_group(group, :send_to(into)) =>
      @members(group) is not none and group != into and @members(into) is not none
    :remove_group(group, :refuse) => @members(group) is some(members) and members.size == 0
  }
}

// Whether a group exists and has a spot, when this many of its own members move.
pub spec fn Roster.has_place(self, group: G, spot: Spot<M>, moving: Int) -> Bool {
  @members(group) is some(members) and @has_spot(group, spot, members.size - moving)
}

// Whether a refusal is true of a step and the roster, and isn't about a size.
pub spec fn Roster.is_bad_step(self, refusal: Refusal<G, M>, step: Step<G, M>) -> Bool {
  refusal is not (:too_many(_, _, _) | :too_few(_, _, _)) and match step {
    :add_group(group, _, members) => @is_taken_group(refusal, group)
      or @is_taken_member(refusal, members)
      or refusal.is_repeat_in(members)
    :set_limits(group, _) | :remove_group(group, :hand_back) | :clear_group(group) =>
      @is_missing_group(refusal, group)
    :add(member, to, spot) =>
      @is_taken_member(refusal, [member]) or @is_bad_place(refusal, to, spot, 0)
    :remove(member) => @is_missing_member(refusal, member)
    :move(member, to, spot) => @is_missing_member(refusal, member)
      or @is_bad_place(refusal, to, spot, Int(@owner(member) == to))
    :move_all(members, to, spot) => if members.is_empty() {
      @is_bad_place(refusal, to, spot, 0)
    } else {
      @is_bad_batch(refusal, batch_of(members, to, spot))
    }
    :transfer(batch) => @is_bad_batch(refusal, batch)
    :swap(a, b) => @is_missing_member(refusal, a) or @is_missing_member(refusal, b)
    :split(group, spot, into, _) =>
      @is_bad_place(refusal, group, spot, 0) or @is_taken_group(refusal, into)
    :merge(group, into, spot) => @is_bad_merge(refusal, group, into, spot)
    :remove_group(group, :send_to(into)) => @is_bad_merge(refusal, group, into, :last)
    :remove_group(group, :refuse) => @is_missing_group(refusal, group)
      or (refusal is :not_empty(named) and named == group and @held_by(group).size > 0)
  }
}

pub spec fn Roster.is_bad_place(
  self,
  refusal: Refusal<G, M>,
  group: G,
  spot: Spot<M>,
  moving: Int,
) -> Bool {
  @is_missing_group(refusal, group) or @is_missing_spot(refusal, group, spot, moving)
}

// Whether the groups, their members and their ages are what a step makes of those in `before`.
pub spec fn Roster.has_made(self, step: Step<G, M>, before: Roster<G, M>) -> Bool {
  @has_ages_after(step, before) and match step {
    :move_all(members, to, spot) => @has_transferred(batch_of(members, to, spot), before)
    :transfer(batch) => @has_transferred(batch, before)
    else => every group: G { @members(group) == before.members_after(step, group) }
  }
}

pub spec fn Roster.has_transferred(self, batch: [Transfer<G, M>], before: Roster<G, M>) -> Bool {
  (every group: G { (@members(group) is none) == (before.members(group) is none) })
    and (every transfer in batch { @owner(transfer.member) == transfer.to })
    and (every member: M {
      moves(batch, member) or @owner(member) == before.owner(member)
    })
    and @is_ordered_by(batch, before)
}

// What a group holds after a step that can be made and isn't a batch, or none if it's gone.
pub spec fn Roster.members_after(self, step: Step<G, M>, key: G) -> [M]? {
  held = @held_by(key)
  match step {
    :add_group(group, _, members) if key == group => members
    :add(member, to, spot) if key == to => inserted(held, try spot.index_in(held), [member])
    :move(member, to, spot) if key == to =>
      inserted(without(held, member), try spot.index_for(member, held), [member])
    :remove(member) | :move(member, _, _) if @owner(member) == key => without(held, member)
    :swap(a, b) => (try @members(key)).map(member => if member == a {
      b
    } else if member == b {
      a
    } else {
      member
    })
    :split(group, spot, _, _) if key == group => held[..try spot.index_in(held)]
    :split(group, spot, into, _) if key == into =>
      @held_by(group)[try spot.index_in(@held_by(group))..]
    :merge(group, _, _) | :remove_group(group, _) if key == group => none
    :merge(group, into, spot) if key == into =>
      inserted(held, try spot.index_in(held), @held_by(group))
    :remove_group(group, :send_to(into)) if key == into => held + @held_by(group)
    :clear_group(group) if key == group => []
    else => @members(key)
  }
}

// The limits that a step gives to a group, or none if it doesn't.
pub spec fn Step.limits_for<G: Key + Owned, M: Owned>(self, group: G) -> Limits? {
  match self {
    :add_group(key, limits, _) | :set_limits(key, limits) | :split(_, _, key, limits) => if key
        == group {
      limits
    } else {
      none
    }
    else => none
  }
}

// Whether a report lists, once each and in order, just those whose group isn't what it was.
pub spec fn Roster.is_report(self, report: [OwnerChange<G, M>], start: Roster<G, M>) -> Bool {
  (every member: M {
    report.map(change => change.member).count_of(member)
      == Int(start.owner(member) != @owner(member))
  })
    and (every change in report {
      change.from == start.owner(change.member) and change.to == @owner(change.member)
    })
    and @is_in_report_order(report.map(change => change.member), start)
}

// Whether the old members come first, in their old order, and newcomers follow in their new one.
pub spec fn Roster.is_in_report_order(self, members: [M], start: Roster<G, M>) -> Bool {
  every i, later in members {
    every j in 0..i {
      if start.owner(later) is not none {
        start.comes_before(members[j], later)
      } else {
        start.owner(members[j]) is not none or @comes_before(members[j], later)
      }
    }
  }
}

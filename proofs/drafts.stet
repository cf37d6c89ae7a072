// The definitions and lemmas that tie a revision's draft to the roster that it stands for.

part of roster

spec fn Roster.has_no_limits(self) -> Bool {
  every _, group in @groups.entries { group.limits.min == 0 and group.limits.max is none }
}

// Whether the draft's groups could be put beside the untouched ones, with no member or age in both.
spec fn Draft.is_draft_of(self, start: Roster<G, M>) -> Bool {
  @roster.has_no_limits()
    and @roster.next_serial >= start.next_serial
    and (every key, group in @roster.groups.entries {
      @limits.has(key) and (group.serial >= start.next_serial or start.serial(key) == group.serial)
    })
    and every member, _ in @roster.owners.entries { @knows_member(start, member) }
}

// Whether the draft can answer for a key, since no untouched group has it.
spec fn Draft.knows_group(self, start: Roster<G, M>, key: G) -> Bool {
  @limits.has(key) or not start.groups.entries.has(key)
}

spec fn Draft.knows_member(self, start: Roster<G, M>, member: M) -> Bool {
  if start.owners.entries.get(member) is some(key) { @limits.has(key) } else { true }
}

spec fn Draft.knows_all(self, start: Roster<G, M>, step: Step<G, M>) -> Bool {
  (every key: G {
    if step.names_group(key) { @knows_group(start, key) }
  })
    and every member: M {
      if step.names_member(member) { @knows_member(start, member) }
    }
}

spec fn Step.names_group<G: Key + Owned, M: Owned>(self, key: G) -> Bool {
  match self {
    :add_group(group, _, _) | :set_limits(group, _) => key == group
    :add(_, to, _) | :move(_, to, _) | :move_all(_, to, _) => key == to
    :transfer(batch) => any transfer in batch { transfer.to == key }
    :split(group, _, into, _) | :merge(group, into, _) | :remove_group(group, :send_to(into)) =>
      key == group or key == into
    :remove_group(group, _) | :clear_group(group) => key == group
    :remove(_) | :swap(_, _) => false
  }
}

// This leaves out a member that's only named by a spot.
spec fn Step.names_member<G: Owned, M: Key + Owned>(self, member: M) -> Bool {
  match self {
    :add_group(_, _, members) | :move_all(members, _, _) => members.has(member)
    :add(named, _, _) | :remove(named) | :move(named, _, _) => member == named
    :transfer(batch) => moves(batch, member)
    :swap(a, b) => member == a or member == b
    else => false
  }
}

// Whether the draft is an earlier one with more of the roster's groups copied in.
spec fn Draft.extends(self, before: Draft<G, M>, start: Roster<G, M>) -> Bool {
  @roster.next_serial == before.roster.next_serial and every key: G {
    if before.limits.has(key) or not @limits.has(key) {
      @limits.get(key) == before.limits.get(key) and @roster.has_same_group(before.roster, key)
    } else {
      @limits.get(key) == start.limits(key) and @roster.has_same_group(start, key)
    }
  }
}

// Whether `whole` has the draft's groups and the untouched ones, whatever its limits are.
spec fn Draft.stands_for(self, start: Roster<G, M>, whole: Roster<G, M>) -> Bool {
  whole.next_serial == @roster.next_serial and every key: G {
    if @limits.has(key) {
      whole.has_same_group(@roster, key)
    } else {
      whole.has_same_group(start, key)
    }
  }
}

spec fn Draft.owner(self, start: Roster<G, M>, member: M) -> G? {
  if @knows_member(start, member) {
    @roster.owners.entries.get(member)
  } else {
    start.owners.entries.get(member)
  }
}

spec fn Draft.limits_of(self, start: Roster<G, M>, key: G) -> Limits? {
  if @limits.has(key) { @limits.get(key) } else { start.limits(key) }
}

spec fn Draft.is_within_limits(self) -> Bool {
  every key, group in @roster.groups.entries {
    @limits.get(key) is some(limits) and limits.admits(group.members.size)
  }
}

// This is `Roster.is_report`, for the roster that the draft stands for.
spec fn Draft.is_report(self, report: [OwnerChange<G, M>], start: Roster<G, M>) -> Bool {
  @are_changes(report, start)
    and @roster.is_in_report_order(report.map(change => change.member), start)
}

// The same, in any order.
spec fn Draft.are_changes(self, report: [OwnerChange<G, M>], start: Roster<G, M>) -> Bool {
  (every member: M {
    report.map(change => change.member).count_of(member)
      == Int(start.owners.entries.get(member) != @owner(start, member))
  })
    and every change in report {
      change.from == start.owners.entries.get(change.member)
        and change.to == @owner(start, change.member)
    }
}

// Whether the draft stands for whatever the steps make of `start`, and has the limits that they
// give.
spec fn Draft.has_taken(self, steps: [Step<G, M>], start: Roster<G, M>) -> Bool {
  (every whole: Roster<G, M> {
    if whole.is_after(steps, start) { @stands_for(start, whole) }
  }) and every key: G { @limits_of(start, key) == start.limits_after(steps, key) }
}

// Whether a refusal gives the size of one of the draft's groups, and the limit that it breaks.
spec fn Draft.is_bad_size(self, refusal: Refusal<G, M>) -> Bool {
  refusal.sized_group() is some(key)
    and @roster.members(key) is some(members)
    and @limits.get(key) is some(limits)
    and refusal.is_bad_size(key, limits, members.size)
}

spec fn Draft.is_judged(self, key: G, refusals: [Refusal<G, M>]) -> Bool {
  (@limits.get(key) is some(limits)
      and limits.allows(@roster.groups.entries.get(key)?.members.size else 0))
    or any refusal in refusals { refusal.sized_group() == key }
}

spec fn Draft.are_bad_sizes(self, refusals: [Refusal<G, M>]) -> Bool {
  (every refusal in refusals { @is_bad_size(refusal) })
    and (every key, _ in @roster.groups.entries { @is_judged(key, refusals) })
    and @roster.are_oldest_first(refusals)
}

proof fn owners_carry_over<G: Key + Copy + Owned, M: Key + Copy + Owned>(
  draft: Draft<G, M>,
  start: Roster<G, M>,
  whole: Roster<G, M>,
) {
  require draft.is_draft_of(start), draft.stands_for(start, whole)
  claim every member: M { whole.owner(member) == draft.owner(start, member) }
}

proof fn report_carries_over<G: Key + Copy + Owned, M: Key + Copy + Owned>(
  draft: Draft<G, M>,
  start: Roster<G, M>,
  whole: Roster<G, M>,
  report: [OwnerChange<G, M>],
) {
  require draft.is_draft_of(start), draft.stands_for(start, whole), draft.is_report(report, start)
  claim whole.is_report(report, start)

  owners_carry_over(draft, start, whole)
  prove every a: M {
    every b: M {
      if draft.roster.comes_before(a, b) { whole.comes_before(a, b) }
    }
  }
}

proof fn sizes_carry_over<G: Key + Copy + Owned, M: Key + Copy + Owned>(
  draft: Draft<G, M>,
  start: Roster<G, M>,
  steps: [Step<G, M>],
  refusals: [Refusal<G, M>],
) {
  require draft.is_draft_of(start), draft.has_taken(steps, start), draft.are_bad_sizes(refusals)
  claim every end: Roster<G, M> {
    if end.is_after(steps, start) { end.are_bad_sizes(refusals, steps, start) }
  }
}

proof fn one_more_step<G: Key + Copy + Owned, M: Key + Copy + Owned>(
  before: Draft<G, M>,
  after: Draft<G, M>,
  start: Roster<G, M>,
  steps: [Step<G, M>],
  at: Int,
) {
  require 0 <= at < steps.size,
    before.has_taken(steps[..at], start),
    start.can_make_all(steps[..at])
  require after.has_made(steps[at], before, start)
  claim after.has_taken(steps[..at + 1], start) and start.can_make_all(steps[..at + 1])
}

// Whether the step can be made on what `before` stands for, and this stands for the result.
spec fn Draft.has_made(self, step: Step<G, M>, before: Draft<G, M>, start: Roster<G, M>) -> Bool {
  (every whole: Roster<G, M> {
    if before.stands_for(start, whole) {
      whole.can_make(step) and every next: Roster<G, M> {
        if next.has_made(step, whole) { @stands_for(start, next) }
      }
    }
  })
    and every key: G {
      @limits_of(start, key) == (step.limits_for(key) else before.limits_of(start, key))
    }
}

spec fn Draft.is_bad_step(
  self,
  refusal: Refusal<G, M>,
  step: Step<G, M>,
  start: Roster<G, M>,
) -> Bool {
  every whole: Roster<G, M> {
    if @stands_for(start, whole) {
      not whole.can_make(step) and whole.is_bad_step(refusal, step)
    }
  }
}

// Whether a refusal says that one of a step's new keys is in an untouched group.
spec fn Draft.is_clash(
  self,
  refusal: Refusal<G, M>,
  step: Step<G, M>,
  start: Roster<G, M>,
) -> Bool {
  match (refusal, step) {
    (:group_exists(key), :add_group(group, _, _) | :split(_, _, group, _)) =>
      key == group and not @knows_group(start, key)
    (:member_exists(member), :add_group(_, _, _) | :add(_, _, _)) =>
      step.names_member(member) and not @knows_member(start, member)
    else => false
  }
}

proof fn clash_is_true<G: Key + Copy + Owned, M: Key + Copy + Owned>(
  draft: Draft<G, M>,
  start: Roster<G, M>,
  step: Step<G, M>,
) {
  require draft.is_draft_of(start)
  claim every refusal: Refusal<G, M> {
    every whole: Roster<G, M> {
      if draft.is_clash(refusal, step, start) and draft.stands_for(start, whole) {
        not whole.can_make(step) and whole.is_bad_step(refusal, step)
      }
    }
  }
}

// A prepared draft's own roster answers for the whole one.
proof fn draft_is_enough<G: Key + Copy + Owned, M: Key + Copy + Owned>(
  before: Draft<G, M>,
  draft: Draft<G, M>,
  start: Roster<G, M>,
  step: Step<G, M>,
) {
  require draft.is_draft_of(start), draft.extends(before, start), draft.knows_all(start, step)
  claim every whole: Roster<G, M> {
    if before.stands_for(start, whole) {
      draft.stands_for(start, whole) and draft.roster.is_enough_for(step, whole)
    }
  } by {
    owners_carry_over(draft, start, whole)
  }
}

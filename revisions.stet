// Revisions, which make several changes as one. A revision makes its steps on a draft, which has
// copies of just the groups that they touch. It checks those against their limits, and only then
// stores them.

part of roster

// A change, as part of a revision. Each case has the arguments of the method with its name.
pub type Step<G: Owned, M: Owned> =
  | add_group(group: G, limits: Limits, members: List<M>)
  | set_limits(group: G, limits: Limits)
  | add(member: M, to: G, spot: Spot<M>)
  | remove(member: M)
  | move(member: M, to: G, spot: Spot<M>)
  | move_all(members: List<M>, to: G, spot: Spot<M>)
  | transfer(batch: List<Transfer<G, M>>)
  | swap(a: M, b: M)
  | split(group: G, spot: Spot<M>, into: G, limits: Limits)
  | merge(group: G, into: G, spot: Spot<M>)
  | remove_group(group: G, removal: Removal<G>)
  | clear_group(group: G)

// An entry in a revision's report. A newcomer has no `from`, and a member that left has no `to`.
pub data OwnerChange<G: Owned, M: Owned> { member: M, from: G?, to: G? }

// Makes all the steps in order, or none of them. Limits only apply to how the groups end.
//
// Returns each member whose group has changed. Those who were members at the start come first, in
// the order that they had, and newcomers follow in the order that they end in.
pub fn Roster.revise(edit self, steps: [Step<G, M>]) -> ignorable List<OwnerChange<G, M>>
    fails RevisionRefusal<G, M> {
  claim if fails { identical(self, old self) }
  claim if fails refusal { @is_bad_revision(refusal, steps) }
  claim if succeeds { (old self).can_make_all(steps) }
  claim if succeeds {
    every end: Roster<G, M> {
      if end.is_after(steps, old self) { @has_groups_of(end) }
    }
  }

  claim if succeeds {
    every key, group in @groups.entries { (old self).limits_after(steps, key) == group.limits }
  }

  claim if succeeds { @is_report(result, old self) }
  claim if succeeds { (old self).try_revision(steps) == result }
  claim if fails refusal { @try_revision(steps) fails tried and tried == refusal }

  draft = @draft(steps)
  report = draft.report(self)
  spec stored = draft
  @store_draft(draft, report)
  proof report_carries_over(stored, old self, self, report)
  report
}

// Gives the report or the refusal that `revise` would, without changing anything.
pub fn Roster.try_revision(self, steps: [Step<G, M>]) -> List<OwnerChange<G, M>>
    fails RevisionRefusal<G, M> {
  @draft(steps).report(self)
}

// A revision so far. `roster` has just the groups that it has touched, with their limits lifted, so
// that the ordinary changes can make its steps. `limits` has their real limits. It keeps the key of
// a group that's removed, so that the original isn't copied again.
type Draft<G: Key + Copy + Owned, M: Key + Copy + Owned> {
  roster: Roster<G, M>,
  limits: Map<G, Limits>,
}

// Returns the draft of a revision, if that's accepted.
fn Roster.draft(self, steps: [Step<G, M>]) -> Draft<G, M> {
  claim if fails refusal { @is_bad_revision(refusal, steps) }
  claim if succeeds { result.is_draft_of(self) and result.is_within_limits() }
  claim if succeeds { @can_make_all(steps) and result.has_taken(steps, self) }

  var draft = Draft<G, M> {
    roster: Roster { groups: Table {}, owners: Table {}, next_serial: @next_serial },
    limits: Map(),
  }

  for at, step in steps {
    // With the untouched groups, the draft is what the steps so far would make of the whole roster.
    invariant draft.is_draft_of(self)
      and @can_make_all(steps[..at])
      and draft.has_taken(steps[..at], self)

    spec before = draft
    draft.take_step(self, step) catch refusal {
      fail RevisionRefusal<G, M>.bad_step(at + 1, refusal)
    }

    proof one_more_step(before, draft, self, steps, at)
  }

  refusals = draft.bad_sizes()
  proof sizes_carry_over(draft, self, steps, refusals)
  if not refusals.is_empty() { fail RevisionRefusal<G, M>.bad_sizes(refusals) }
  draft
}

// Here and below, `start` is the roster that's being revised.
fn Draft.take_step(edit self, start: Roster<G, M>, step: Step<G, M>) {
  proved require @is_draft_of(start)
  claim if succeeds { @is_draft_of(start) and @has_made(step, old self, start) }
  claim if fails refusal { (old self).is_bad_step(refusal, step, start) }

  proof clash_is_true(self, start, step)
  @prepare(start, step)
  spec prepared = self
  proof draft_is_enough(old self, prepared, start, step)
  prove every whole: Roster<G, M> {
    if (old self).stands_for(start, whole) {
      whole.can_make(step) == @roster.can_make(step) and every refusal: Refusal<G, M> {
        if @roster.is_bad_step(refusal, step) { whole.is_bad_step(refusal, step) }
      }
    }
  } by {
    same_answer(@roster, whole, step)
  }

  @roster.make_without_limits(step)
  if step is :add_group(group, limits, _)
      | :set_limits(group, limits)
      | :split(_, _, group, limits) {
    @limits[group] = limits
  }

  prove every key: G {
    @limits.get(key) == (step.limits_for(key) else prepared.limits.get(key))
  }

  prove every whole: Roster<G, M> {
    every next: Roster<G, M> {
      if (old self).stands_for(start, whole) and next.has_made(step, whole) {
        @stands_for(start, next)
      }
    }
  } by {
    if (old self).stands_for(start, whole) and next.has_made(step, whole) {
      same_result(prepared.roster, @roster, whole, next, step)
    }
  }
}

// Copies in the groups that a step touches, and checks that no other has one of its new keys. A
// spot's member needs nothing, since it only counts if it's in the spot's own group.
fn Draft.prepare(edit self, start: Roster<G, M>, step: Step<G, M>) {
  proved require @is_draft_of(start)
  claim @is_draft_of(start) and @extends(old self, start)
  claim if succeeds { @knows_all(start, step) }
  claim if fails refusal { (old self).is_clash(refusal, step, start) }

  match step {
    :add_group(group, _, members) => {
      @check_new_group(start, group)
      for member in members { @check_new_member(start, member) }
    }
    :add(member, to, _) => {
      @check_new_member(start, member)
      @touch(start, to)
    }
    :remove(member) => @touch_owner(start, member)
    :move(member, to, _) => {
      @touch_owner(start, member)
      @touch(start, to)
    }
    :move_all(members, to, _) => {
      for at, member in members {
        invariant @is_draft_of(start) and @extends(old self, start)
        invariant every done in members[..at] { @knows_member(start, done) }

        @touch_owner(start, member)
      }

      @touch(start, to)
    }
    :transfer(batch) => for at, transfer in batch {
      invariant @is_draft_of(start) and @extends(old self, start)
      invariant every done in batch[..at] {
        @knows_member(start, done.member) and @knows_group(start, done.to)
      }

      @touch_owner(start, transfer.member)
      @touch(start, transfer.to)
    }
    :swap(a, b) => {
      @touch_owner(start, a)
      @touch_owner(start, b)
    }
    :split(group, _, into, _) => {
      @check_new_group(start, into)
      @touch(start, group)
    }
    :merge(group, into, _) | :remove_group(group, :send_to(into)) => {
      @touch(start, group)
      @touch(start, into)
    }
    :set_limits(group, _) | :remove_group(group, _) | :clear_group(group) => @touch(start, group)
  }
}

fn Draft.check_new_group(self, start: Roster<G, M>, key: G) {
  if start.groups.entries.has(key) and not @limits.has(key) { fail Refusal<G, M>.group_exists(key) }
}

fn Draft.check_new_member(self, start: Roster<G, M>, member: M) {
  if start.owners.entries.get(member) is some(key) and not @limits.has(key) {
    fail Refusal<G, M>.member_exists(member)
  }
}

// A member that has changed groups was in one that's been touched, so its old owner is enough.
fn Draft.touch_owner(edit self, start: Roster<G, M>, member: M) {
  proved require @is_draft_of(start)
  claim @is_draft_of(start) and @extends(old self, start) and @knows_member(start, member)

  if start.owners.entries.get(member) is some(key) { @touch(start, key) }
}

fn Draft.touch(edit self, start: Roster<G, M>, key: G) {
  proved require @is_draft_of(start)
  claim @is_draft_of(start) and @extends(old self, start) and @knows_group(start, key)

  if @limits.has(key) { return }
  group = start.groups.entries.get(key) else return
  @roster.add_copy(key, group)
  @limits[key] = group.limits
}

// Adds a copy of another roster's group, with the same age and no limits.
fn Roster.add_copy(edit self, key: G, group: Group<M>) {
  proved require not @groups.entries.has(key), group.serial < @next_serial
  proved require every _, other in @groups.entries { other.serial != group.serial }
  proved require every member in group.members {
    not @owners.entries.has(member) and group.members.count_of(member) == 1
  }

  set_owner(edit @owners.entries, group.members, key)
  @groups.entries[key] = Group { serial: group.serial, limits: Limits {}, members: group.members }
}

// Makes a step in a roster whose groups have no limits, and gives them none.
fn Roster.make_without_limits(edit self, step: Step<G, M>) {
  proved require @has_no_limits()
  claim @has_no_limits()
  claim succeeds == (old self).can_make(step)
  claim if fails refusal { (old self).is_bad_step(refusal, step) }
  claim if succeeds { @has_made(step, old self) }
  claim every key, _ in @groups.entries {
    (old @groups.entries).has(key) or step.limits_for(key) is not none
  }

  claim every member, _ in @owners.entries {
    (old @owners.entries).has(member) or step.names_member(member)
  }

  proof spots_agree(self, step)
  match step {
    :add_group(group, _, members) => @add_group(group, Limits {}, members)
    :set_limits(group, _) => @set_limits(group, Limits {})
    :add(member, to, spot) => @add(member, to, spot)
    :remove(member) => @remove(member)
    :move(member, to, spot) => @move(member, to, spot)
    :move_all(members, to, spot) => @move_all(members, to, spot)
    :transfer(batch) => @transfer(batch)
    :swap(a, b) => @swap(a, b)
    :split(group, spot, into, _) => @split(group, spot, into, Limits {})
    :merge(group, into, spot) => @merge(group, into, spot)
    :remove_group(group, removal) => @remove_group(group, removal)
    :clear_group(group) => @clear_group(group)
  }
}

// Returns a refusal for each group that's outside its limits, oldest first.
fn Draft.bad_sizes(self) -> List<Refusal<G, M>> {
  proved require every key, _ in @roster.groups.entries { @limits.has(key) }
  claim @are_bad_sizes(result)

  var refusals = List<Refusal<G, M>>()
  keys = @roster.groups()
  for at, key in keys {
    invariant every refusal in refusals { @is_bad_size(refusal) }
    invariant every refusal in refusals {
      refusal.sized_group() is some(done) and keys[..at].has(done)
    }

    invariant every done in keys[..at] { @is_judged(done, refusals) }
    invariant @roster.are_oldest_first(refusals)

    check_size<G, M>(key, @limits[key], @roster.groups.entries[key].members.size) catch refusal {
      refusals.push(refusal)
    }
  }

  refusals
}

// Lists the members who were there at the start and have another owner now, and then the newcomers.
fn Draft.report(self, start: Roster<G, M>) -> List<OwnerChange<G, M>> {
  proved require @is_draft_of(start)
  claim @is_report(result, start)

  touched = @limits.keys().filter(key => start.groups.entries.has(key))
  leavers = start.members_where(touched, (key, member) => @roster.owners.entries.get(member) != key)
  newcomers = @roster.members_where(
    @roster.groups.entries.keys(),
    (_, member) => not start.owners.entries.has(member),
  )
  prove every member in leavers {
    start.owner(member) is not none and @knows_member(start, member)
  }

  prove every member in newcomers { start.owner(member) is none }
  members = leavers + newcomers
  prove every member: M {
    members.count_of(member) == Int(start.owner(member) != @owner(start, member))
  }

  prove @roster.is_in_report_order(members, start)

  report = members.map(member => OwnerChange<G, M> {
    member,
    from: start.owners.entries.get(member),
    to: @roster.owners.entries.get(member),
  })

  prove report.map(change => change.member) == members
  report
}

// Returns those of these groups' members that pass a test, in order, with older groups first.
fn Roster.members_where(self, keys: [G], is_wanted: pure fn(G, M) -> Bool) -> List<M> {
  proved require every key in keys { @groups.entries.has(key) and keys.count_of(key) == 1 }
  claim every member: M {
    result.count_of(member)
      == Int(@owners.entries.get(member) is some(key) and keys.has(key) and is_wanted(key, member))
  }

  claim @is_in_sequence(result)

  var wanted = List<M>()
  sorted = @oldest_first(keys)
  for done, key in sorted {
    invariant every other: M {
      wanted.count_of(other) == Int(
        @owners.entries.get(other) is some(owner)
          and sorted[..done].has(owner)
          and is_wanted(owner, other)
      )
    }

    invariant @is_in_sequence(wanted)

    proof lookups_agree(self, key)
    spec older = wanted
    prove every other in older {
      @owners.entries.get(other) is some(owner) and @is_older(owner, key)
    }

    for at, member in @groups.entries[key].members {
      invariant every other: M {
        wanted.count_of(other)
          == older.count_of(other)
            + Int(@groups.entries[key].members[..at].has(other) and is_wanted(key, other))
      }

      invariant @is_in_sequence(wanted)

      prove every other in wanted { @comes_before(other, member) }
      if is_wanted(key, member) { wanted.push(member) }
    }
  }

  wanted
}

// This is the only part of a revision that edits the roster, and it can't fail.
fn Roster.store_draft(edit self, take draft: Draft<G, M>, report: [OwnerChange<G, M>]) {
  proved require draft.is_draft_of(self), draft.is_within_limits(), draft.are_changes(report, self)
  claim (old draft).stands_for(old self, self)
  claim every key, group in @groups.entries { (old draft).limits_of(old self, key) == group.limits }

  Draft { roster, limits } = take draft
  Roster { groups, next_serial, .. } = take roster
  var drafted = take groups.entries
  @groups.rewrite((edit entries) => store_groups(edit entries, edit drafted, limits))
  @owners.rewrite((edit entries) => store_changes(edit entries, report))
  @next_serial = next_serial
}

// Moves the members out of `drafted`.
fn store_groups<G: Key + Copy + Owned, M: Owned>(
  edit groups: Map<G, Group<M>>,
  edit drafted: Map<G, Group<M>>,
  limits: Map<G, Limits>,
) {
  proved require every key, _ in drafted { limits.has(key) }
  claim every key: G {
    if (old drafted).get(key) is some(group) {
      identical(groups.get(key), some(Group { ..group, limits: limits[key] }))
    } else if limits.has(key) {
      not groups.has(key)
    } else {
      identical(groups.get(key), (old groups).get(key))
    }
  }

  for key, _ in limits {
    invariant every other: G {
      if limits.has(other) and not _rest.has(other) {
        not groups.has(other)
      } else {
        identical(groups.get(other), (old groups).get(other))
      }
    }

    _ = groups.swap_remove(key)
  }

  spec untouched = groups
  for key, edit group in drafted {
    invariant every other: G {
      if (old drafted).get(other) is some(done) and not _rest.has(other) {
        identical(groups.get(other), some(Group { ..done, limits: limits[other] }))
      } else {
        identical(groups.get(other), untouched.get(other))
      }
    }

    groups[key] = Group {
      serial: group.serial,
      limits: limits[key],
      members: group.members.take(),
      peak: group.peak,
    }
  }
}

fn store_changes<G: Key + Copy + Owned, M: Key + Copy + Owned>(
  edit owners: Map<M, G>,
  report: [OwnerChange<G, M>],
) {
  proved require report.all_distinct(change => change.member)
  claim every change in report { owners.get(change.member) == change.to }
  claim every member: M {
    report.map(change => change.member).has(member)
      or owners.get(member) == (old owners).get(member)
  }

  for change in report {
    if change.to is some(key) {
      owners[change.member] = key
    } else {
      owners.swap_remove(change.member)
    }
  }
}

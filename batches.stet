// Batches of transfers. A batch works out an update for each group that it touches, checks those
// against the limits, and only then stores them.
//
// A group's lineup is the whole list of its members after the batch. A tail is just those who go
// behind its present members.

part of roster

// One member's move, as part of a batch.
pub data Transfer<G: Owned, M: Owned> { member: M, to: G, spot: Spot<M> = :last }

// Makes all the transfers at once, or none of them. Limits only apply to how the groups end, so
// full groups can trade members.
//
// The order of the transfers doesn't matter. Members that go to the same spot keep the order that
// they had, with those from an older group first. A spot beside a member that's moving means the
// place that it leaves, and a numbered spot only counts the members that the batch doesn't name.
pub fn Roster.transfer(edit self, batch: [Transfer<G, M>]) fails Refusal<G, M> {
  claim succeeds == (old self).can_transfer(batch)
  claim if fails { identical(self, old self) }
  claim if fails refusal { @is_bad_batch(refusal, batch) }
  claim if succeeds {
    every transfer in batch { @owner(transfer.member) == transfer.to }
  }

  claim every member: M {
    moves(batch, member) or @owner(member) == (old self).owner(member)
  }

  claim if succeeds { @is_ordered_by(batch, old self) }
  claim if succeeds {
    every transfer in batch { @is_at_its_spot(transfer, batch, old self) }
  }

  claim if succeeds { @has_older_groups_first(batch, old self) }
  claim every a: M {
    every b: M {
      if (old self).is_ahead(a, b) and go_together(batch, a, b) { @is_ahead(a, b) }
    }
  }

  claim @has_limits_of(old self)

  plan = @plan(batch)
  updates = @checked_updates(batch, plan)
  spec stored = updates
  @store(plan.transfers, updates)
  proof all_are_in_place(old self, self, batch, plan.transfers, stored)
  proof order_is_kept(old self, self, batch, plan.transfers)
  proof older_groups_go_first(old self, self, batch, plan.transfers)
  proof all_are_at_their_spots(old self, self, batch, plan.transfers)
}

// Moves several members to one spot, as a batch. They keep the order that they had, whatever order
// they're listed in. The group and the spot have to exist even if there's nobody to move.
pub fn Roster.move_all(edit self, members: [M], to: G, spot: Spot<M> = :last) fails Refusal<G, M> {
  spec batch = batch_of(members, to, spot)

  claim succeeds
    == if members.is_empty() {
      (old self).members(to) is some(held) and (old self).has_spot(to, spot, held.size)
    } else {
      (old self).can_transfer(batch)
    }

  claim if fails or members.is_empty() { identical(self, old self) }
  claim if fails refusal {
    if members.is_empty() {
      @is_missing_group(refusal, to) or @is_missing_spot(refusal, to, spot, 0)
    } else {
      @is_bad_batch(refusal, batch)
    }
  }

  claim if succeeds {
    every member in members { @owner(member) == to }
  }

  claim every member: M {
    members.has(member) or @owner(member) == (old self).owner(member)
  }

  claim if succeeds { @is_ordered_by(batch, old self) }
  claim if succeeds {
    every transfer in batch { @is_at_its_spot(transfer, batch, old self) }
  }

  claim if succeeds { @has_older_groups_first(batch, old self) }
  claim every a: M {
    every b: M {
      if (old self).is_ahead(a, b) and members.has(a) == members.has(b) { @is_ahead(a, b) }
    }
  }

  claim @has_limits_of(old self)

  // An empty batch names no group or spot, so `transfer` can't check these.
  if members.is_empty() {
    _ = find_spot(to, @group(to).members, spot)
    return
  }

  @transfer(members.map(member => Transfer { member, to, spot }))
}

// A batch, by member and by group. `arrivals` has each group that's touched, even if its members
// only leave. `rearranged` has those that a member leaves, or joins at a spot other than `:last`.
// `positions` has those of the members that the batch names.
type Plan<G: Key + Owned, M: Key + Owned> {
  transfers: Map<M, Transfer<G, M>>,
  arrivals: Map<G, List<M>>,
  rearranged: Set<G>,
  positions: Map<M, Int>,
}

fn Roster.plan(self, batch: [Transfer<G, M>]) -> Plan<G, M> {
  claim succeeds == @has_keys_for(batch)
  claim if fails refusal { @is_bad_batch(refusal, batch) }
  claim if succeeds { @is_plan_for(result, batch) }

  var transfers = Map<M, Transfer<G, M>>(), arrivals = Map<G, List<M>>(), rearranged = Set<G>()
  for at, transfer in batch {
    invariant @has_keys_for(batch[..at])
    invariant every key: G {
      (arrivals.get(key)?.size else 0) == batch[..at].count(each => each.to == key)
    }

    invariant is_index_of(transfers, batch[..at]) and @are_arrivals(arrivals, transfers)
    invariant @are_rearranged(rearranged, transfers)

    member = transfer.member
    from = @owners.entries.get(member) else fail Refusal<G, M>.no_such_member(member)
    if not @groups.entries.has(transfer.to) { fail Refusal<G, M>.no_such_group(transfer.to) }
    if transfers.has(member) { fail Refusal<G, M>.listed_twice(member) }

    transfers[member] = transfer
    arrivals.get_or_insert(transfer.to, []).push(member)
    if not arrivals.has(from) { arrivals[from] = [] }
    rearranged.add(from)
    if transfer.spot is not :last { rearranged.add(transfer.to) }
  }

  Plan { transfers, arrivals, rearranged, positions: @positions(@named_members(batch)) }
}

// Returns the members that move, and those that a spot is beside. A spot beside a member of another
// group will be refused, so there's no need to search that group.
fn Roster.named_members(self, batch: [Transfer<G, M>]) -> Set<M> {
  claim every transfer in batch {
    result.has(transfer.member)
      and if transfer.spot is :before(anchor) | :after(anchor) {
        result.has(anchor) or @owners.entries.get(anchor) != transfer.to
      }
  }

  var named = Set<M>()
  for transfer in batch {
    named.add(transfer.member)
    if transfer.spot is :before(anchor) | :after(anchor)
        and @owners.entries.get(anchor) == transfer.to {
      named.add(anchor)
    }
  }

  named
}

// Finds many members' positions in one pass over each of their groups. A search for each would make
// a large batch take quadratic time.
fn Roster.positions(self, wanted: Set<M>) -> Map<M, Int> {
  claim @are_positions(result)
  claim every member in wanted { result.has(member) == @owners.entries.has(member) }

  var positions = Map<M, Int>()
  for member in wanted {
    invariant @are_positions(positions)
    invariant every done in wanted {
      _rest.has(done) or positions.has(done) or not @owners.entries.has(done)
    }

    if positions.has(member) { continue }
    key = @owners.entries.get(member) else continue
    spec known = positions
    for at, other in @groups.entries[key].members {
      invariant @are_positions(positions)
      invariant every found, _ in known { positions.has(found) }
      invariant if @groups.entries[key].members[..at].has(member) { positions.has(member) }

      if wanted.has(other) { positions[other] = at }
    }
  }

  positions
}

// What a batch does to one group. If that isn't rearranged, it only gets a tail, so that the batch
// spends no time on its present members.
type Update<M: Owned> = rearrange(lineup: List<M>) | append(tail: List<M>)

fn Update.size_after(self, size: Size) -> Int {
  match self {
    :rearrange(lineup) => lineup.size
    :append(tail) => size + tail.size
  }
}

// Returns the update of each group that the batch touches, if all end within their limits.
fn Roster.checked_updates(self, batch: [Transfer<G, M>], plan: Plan<G, M>) -> Map<G, Update<M>> {
  proved require @has_keys_for(batch), @is_plan_for(plan, batch)
  claim succeeds == @can_transfer(batch)
  claim if fails refusal { @is_bad_batch(refusal, batch) }
  claim if succeeds { @are_updates(result, plan.transfers) }
  claim if succeeds {
    every key, update in result { @is_in_order(batch, @lineup_after(key, update)) }
  }

  proof staying_is_counted(self, batch, plan)

  var updates = Map<G, Update<M>>()
  for key, arrivals in plan.arrivals {
    invariant every other: G {
      updates.has(other) == (plan.arrivals.has(other) and not _rest.has(other))
    }

    invariant every other, done in updates {
      @is_update(other, done, batch, plan.transfers)
        and @groups.entries[other].limits.admits(@size_after(other, batch))
    }

    invariant every transfer in batch {
      not updates.has(transfer.to)
        or @has_spot(transfer.to, transfer.spot, @staying(transfer.to, batch))
    }

    group = @groups.entries[key]
    update = @update(key, arrivals, plan, proof_only(batch))
    check_size<G, M>(key, group.limits, update.size_after(group.members.size))
    updates[key] = update
  }

  updates
}

// Returns one group's update, whatever its limits are.
fn Roster.update(
  self,
  key: G,
  arrivals: [M],
  plan: Plan<G, M>,
  batch: ProofOnly<List<Transfer<G, M>>>,
) -> Update<M> {
  proved require @is_plan_for(plan, batch)
  proved require plan.arrivals.get(key) is some(planned) and planned == arrivals
  claim succeeds == every transfer in batch {
    transfer.to != key or @has_spot(key, transfer.spot, @staying(key, batch))
  }

  claim if fails refusal { @is_bad_batch(refusal, batch) }
  claim if succeeds { @is_update(key, result, batch, plan.transfers) }

  proof staying_is_counted(self, batch, plan)
  proof arrivals_are_planned(self, key, batch, plan)
  if plan.rearranged.has(key) {
    return :rearrange(@line_up(key, arrivals, plan.transfers, plan.positions, batch))
  }

  tail = @in_sequence(arrivals, plan.positions)
  proof tail_completes_lineup(self, key, batch, plan, tail)
  :append(tail)
}

// Where a member was before the batch: the age of its group, and its position there.
type Origin<M: Owned> { member: M, serial: Int, position: Int }

// Without `inline`, its lookups make a batch about 1% slower.
inline fn Roster.origin(self, member: M, positions: Map<M, Int>) -> Origin<M> {
  proved require @are_positions(positions), positions.has(member)

  serial = @groups.entries[@owners.entries[member]].serial
  Origin { member, serial, position: positions[member] }
}

// Puts members in the order that they have now, with those from an older group first.
fn Roster.in_sequence(self, members: [M], positions: Map<M, Int>) -> List<M> {
  proved require @are_positions(positions)
  proved require every member in members { positions.has(member) and members.count_of(member) == 1 }
  claim is_permutation(result, members) and @is_in_sequence(result)

  var origins = members.map(member => @origin(member, positions))
  prove every origin in origins { @is_origin(origin) }
  prove origins.map(origin => origin.member) == members
  spec unsorted = origins
  origins.sort_by(origin => (origin.serial, origin.position))
  proof permutation_map(origins, unsorted, origin => origin.member)
  proof sorted_origins_are_in_sequence(self, members, origins)
  origins.map(origin => origin.member)
}

// A rank orders a group's members and spots from front to back. It's a position in the group as it
// was before the batch, and then one of these sides of it.
type Rank = (Int, Int)

const numbered_side = 0
const front_side = 1
const own_side = 2
const back_side = 3

// A lineup is sorted by rank, and then by origin.
type Seat<M: Owned> { rank: Rank, origin: Origin<M> }

// Returns a group's lineup.
fn Roster.line_up(
  self,
  key: G,
  arrivals: [M],
  transfers: Map<M, Transfer<G, M>>,
  positions: Map<M, Int>,
  batch: ProofOnly<List<Transfer<G, M>>>,
) -> List<M> {
  proved require @groups.entries.has(key),
    arrives_once(arrivals, key, transfers),
    @are_positions(positions)
  proved require is_index_of(transfers, batch)
  proved require every member in arrivals {
    positions.has(member) and @can_rank(key, transfers[member].spot, positions)
  }

  spec staying_count = @held_by(key).count(member => not transfers.has(member))
  claim succeeds
    == every member in arrivals { @has_spot(key, transfers[member].spot, staying_count) }
  claim if fails refusal {
    refusal is :no_such_spot(named, spot)
      and named == key
      and not @has_spot(key, spot, staying_count)
      and any member in arrivals { transfers[member].spot == spot }
  }

  claim if succeeds {
    @is_lineup(key, transfers, result) and result.size == staying_count + arrivals.size
  }

  claim if succeeds { @is_in_order(batch, result) }

  group = @groups.entries[key]
  proof lookups_agree(self, key)
  proof index_agrees(transfers, batch)
  var seats = List<Seat<M>>()
  for position, member in group.members {
    invariant every seat in seats { @is_seat(key, batch, seat) }
    invariant every index, seat in seats {
      is_numbered(group.members, batch, index, seat.origin.position)
    }

    invariant seats.size == staying_in_first(group.members, position, batch)
    invariant seats.size == group.members[..position].count(other => not transfers.has(other))
    invariant every other: M {
      seats.map(seat => seat.origin.member).count_of(other)
        == if transfers.has(other) { 0 } else { group.members[..position].count_of(other) }
    }

    if transfers.has(member) { continue }
    origin = Origin { member, serial: group.serial, position }
    seats.push(Seat { rank: (position, own_side), origin })
  }

  staying = seats.map(seat => seat.origin.position)
  prove every index, at in staying { is_numbered(group.members, batch, index, at) }
  prove is_numbered(group.members, batch, staying.size, group.members.size)
  spec seated = seats.map(seat => seat.origin.member)
  for at, member in arrivals {
    invariant every seat in seats { @is_seat(key, batch, seat) }
    invariant seats.map(seat => seat.origin.member) == seated + arrivals[..at]
    invariant every other in arrivals[..at] { @has_spot(key, transfers[other].spot, staying.size) }

    spot = transfers[member].spot
    rank = @rank(key, spot, staying, positions) else fail Refusal<G, M>.no_such_spot(key, spot)
    prove @is_rank_of(key, batch, spot, rank)
    seats.push(Seat { rank, origin: @origin(member, positions) })
  }

  spec unsorted = seats
  seats.sort_by(seat => (seat.rank, seat.origin.serial, seat.origin.position))
  proof permutation_map(seats, unsorted, seat => seat.origin.member)
  proof sorted_seats_are_in_order(self, key, batch, seats)
  seats.map(seat => seat.origin.member)
}

// Returns none if the group has no such spot. `staying` has the positions of those that don't move.
fn Roster.rank(self, key: G, spot: Spot<M>, staying: [Int], positions: Map<M, Int>) -> Rank? {
  proved require @groups.entries.has(key), @can_rank(key, spot, positions)
  claim (result is not none) == @has_spot(key, spot, staying.size)

  end = @groups.entries[key].members.size
  match spot {
    :first => (-1, back_side)
    :last => (end, back_side)
    :at(index) if index == staying.size => (end, numbered_side)
    :at(index) => (try staying.get(index), numbered_side)
    :before(anchor) | :after(anchor) if @owners.entries.get(anchor) != key => none
    :before(anchor) => (positions[anchor], front_side)
    :after(anchor) => (positions[anchor], back_side)
  }
}

// This is the only part of a batch that edits the roster, and it can't fail.
fn Roster.store(edit self, transfers: Map<M, Transfer<G, M>>, take updates: Map<G, Update<M>>) {
  proved require @are_updates(updates, transfers)
  claim @has_stored(old self, transfers, old updates)
  claim @has_limits_of(old self) and @keeps_group_order_of(old self)

  store_updates(edit @groups.entries, updates)
  store_owners(edit @owners.entries, transfers)
}

fn store_updates<G: Key + Owned, M: Owned>(
  edit groups: Map<G, Group<M>>,
  take updates: Map<G, Update<M>>,
) {
  proved require every key, _ in updates { groups.has(key) }
  claim every key: G {
    if (old updates).get(key) is some(update) {
      (old groups).get(key) is some(was)
        and groups.get(key) is some(now)
        and now.has_update(update, was)
    } else {
      identical(groups.get(key), (old groups).get(key))
    }
  }

  for key, edit update in updates {
    invariant every other: G {
      if (old updates).get(other) is some(done) and not _rest.has(other) {
        (old groups).get(other) is some(was)
          and groups.get(other) is some(now)
          and now.has_update(done, was)
      } else {
        identical(groups.get(other), (old groups).get(other))
      }
    }

    match edit update {
      :rearrange(lineup) => groups[key].members = lineup.take()
      :append(tail) => groups[key].members.append(tail.take())
    }
  }
}

fn store_owners<G: Copy + Owned, M: Key + Copy + Owned>(
  edit owners: Map<M, G>,
  transfers: Map<M, Transfer<G, M>>,
) {
  claim every member: M {
    identical(
      owners.get(member),
      if transfers.get(member) is some(transfer) {
        some(transfer.to)
      } else {
        (old owners).get(member)
      },
    )
  }

  for member, transfer in transfers { owners[member] = transfer.to }
}

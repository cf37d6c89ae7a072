// Batches of transfers. A batch works out the new lineup of each group that it touches, checks
// those against the limits, and only then stores them.

part of roster

// One member's move, as part of a batch.
pub data Transfer<G: Owned, M: Owned> { member: M, to: G, spot: Spot<M> = :last }

// Makes all the transfers at once, or none of them. Limits only apply to how the groups end, so
// full groups can trade members.
//
// The order of the transfers doesn't matter. Members that go to the same spot keep the order that
// they had, with those from an older group first. A spot beside a member that's moving means the
// place that it leaves, and a numbered spot only counts the members that the batch doesn't name.
pub fn Roster.transfer(edit self, batch: [Transfer<G, M>]) fails Refusal<G, M> {
  claim if fails { identical(self, old self) }

  plan = @plan(batch)
  positions = @positions(named_members(batch))
  var lineups = Map<G, List<M>>()
  for key, arrivals in plan.arrivals {
    lineup = @line_up(key, arrivals, plan.transfers, positions)
    check_size<G, M>(key, @groups[key].limits, lineup.size)
    lineups[key] = lineup
  }

  for key, lineup in take lineups { @groups[key].members = lineup }
  for member, transfer in plan.transfers { @owners[member] = transfer.to }
}

// Moves several members to one spot, as a batch. They keep the order that they had, whatever order
// they're listed in.
pub fn Roster.move_all(edit self, members: [M], to: G, spot: Spot<M> = :last) fails Refusal<G, M> {
  @transfer(members.map(member => Transfer { member, to, spot }))
}

// A batch, by member and by group. `arrivals` has each group that's touched, even if its members
// only leave.
type Plan<G: Key + Owned, M: Key + Owned> {
  transfers: Map<M, Transfer<G, M>>,
  arrivals: Map<G, List<M>>,
}

fn Roster.plan(self, batch: [Transfer<G, M>]) -> Plan<G, M> {
  var transfers = Map<M, Transfer<G, M>>(), arrivals = Map<G, List<M>>()
  for transfer in batch {
    member = transfer.member
    from = @owners.get(member) else fail Refusal<G, M>.no_such_member(member)
    if not @groups.has(transfer.to) { fail Refusal<G, M>.no_such_group(transfer.to) }
    if transfers.has(member) { fail Refusal<G, M>.listed_twice(member) }

    transfers[member] = transfer
    arrivals.get_or_insert(transfer.to, []).push(member)
    if not arrivals.has(from) { arrivals[from] = [] }
  }

  Plan { transfers, arrivals }
}

// Returns the members that move, and those that a spot is beside.
fn named_members<G: Owned, M: Key + Copy + Owned>(batch: [Transfer<G, M>]) -> Set<M> {
  var named = Set<M>()
  for transfer in batch {
    named.add(transfer.member)
    if transfer.spot is :before(anchor) | :after(anchor) { named.add(anchor) }
  }

  named
}

// Finds many members' positions in one pass over each of their groups. A search for each would make
// a large batch take quadratic time.
fn Roster.positions(self, wanted: Set<M>) -> Map<M, Int> {
  var positions = Map<M, Int>()
  for member in wanted {
    if positions.has(member) { continue }
    key = @owners.get(member) else continue
    for at, other in @groups[key].members {
      if wanted.has(other) { positions[other] = at }
    }
  }

  positions
}

// A rank orders a group's members and spots from front to back. It's a position in the group as it
// was before the batch, and then one of these sides of it.
type Rank = (Int, Int)

const numbered_side = 0
const front_side = 1
const own_side = 2
const back_side = 3

// A lineup is sorted by rank, and then by the group and the position that each member came from.
type Seat<M: Owned> { member: M, rank: Rank, serial: Int, position: Int }

// Returns a group's members as they'll be after the batch.
fn Roster.line_up(
  self,
  key: G,
  arrivals: [M],
  transfers: Map<M, Transfer<G, M>>,
  positions: Map<M, Int>,
) -> List<M> {
  group = @groups[key]
  var seats = List<Seat<M>>()
  for position, member in group.members {
    if transfers.has(member) { continue }
    seats.push(Seat { member, rank: (position, own_side), serial: group.serial, position })
  }

  staying = seats.map(seat => seat.position)
  for member in arrivals {
    spot = transfers[member].spot
    rank = @rank(key, spot, staying, positions) else fail Refusal<G, M>.no_such_spot(key, spot)
    serial = @groups[@owners[member]].serial
    seats.push(Seat { member, rank, serial, position: positions[member] })
  }

  seats.sort_by(seat => (seat.rank, seat.serial, seat.position))
  seats.map(seat => seat.member)
}

// Returns none if the group has no such spot. `staying` has the positions of those that don't move.
fn Roster.rank(self, key: G, spot: Spot<M>, staying: [Int], positions: Map<M, Int>) -> Rank? {
  end = @groups[key].members.size
  match spot {
    :first => (-1, back_side)
    :last => (end, back_side)
    :at(index) if index == staying.size => (end, numbered_side)
    :at(index) => (try staying.get(index), numbered_side)
    :before(anchor) | :after(anchor) if @owners.get(anchor) != key => none
    :before(anchor) => (positions[anchor], front_side)
    :after(anchor) => (positions[anchor], back_side)
  }
}

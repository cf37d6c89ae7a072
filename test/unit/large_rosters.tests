// These would run out of time if a call visited members or groups that it has no need to, and out
// of memory if a group kept room for all that it ever held.
import random
import roster { Limits, Roster, Spot, Step, Transfer }
import tasks

const size = 200_000

fn numbers() -> List<Int> { List.filled_by(size, n => n) }

test "a batch can reverse a large, full group by naming an anchor for each member" {
  var files = Roster<Int, Int>.new()
  files.add_group(0, Limits { min: size, max: size }, numbers())
  files.transfer(numbers()
    .map(n => Transfer<Int, Int> { member: n, to: 0, spot: :before(size - 1 - n) }))
  expect files.members(0) == numbers().reversed()
}

test "a large group can be scattered over many, and gathered again" {
  var files = Roster<Int, Int>.new()
  files.add_group(-1, members: numbers())
  for n in 0..size { files.add_group(n, Limits { max: 1 }) }
  everyone = copy (files.members(-1) else panic("it was just made"))
  files.move_all(everyone, to: -1, spot: :first)
  files.transfer(numbers().map(n => Transfer<Int, Int> { member: n, to: n }))
  expect numbers().all(n => files.owner(n) == n)

  for n in 0..size { files.remove_group(n, :send_to(-1)) }
  expect files.groups() == [-1] and files.members(-1) == numbers()
}

test "adding at the end, and looking up an owner, members or limits, don't visit the group" {
  var files = Roster<Int, Int>.new()
  files.add_group(0, Limits { max: size })
  for n in 0..size {
    files.add(n, to: 0)
    expect files.owner(n) == 0 and files.limits(0) == Limits { max: size }
    expect files.members(0) is some(members) and members.size == n + 1
  }
}

test "changing a small group doesn't visit a large one" {
  var files = Roster<Int, Int>.new()
  files.add_group(0, members: numbers())
  for _ in 0..size {
    files.add_group(1, members: [-1, -2])
    files.split(1, :at(1), into: 2)
    files.swap(-1, -2)
    files.move(-1, to: 1)
    files.move_all([-1, -2], to: 2)
    files.merge(2, into: 1)
    files.set_limits(1, Limits { max: 2 })
    files.remove(-1)
    expect files.position(-2) == 0 and files.remove_group(1, :hand_back) == [-2]
  }
}

// Groups 0 and 1 are large, and are only sent members at their ends. Groups 2 and 3 are small, and
// may be sent one at any spot, even beside a member of a large group. There's no group 4.
fn draw_transfer(edit rng: random.Rng, movers: [Int]) -> Transfer<Int, Int> {
  member = rng.choice(movers) else panic("there's a choice")
  to = rng.below(5)
  anchor = rng.choice([member, size - 1, 2 * size - 1]) else panic("there's a choice")
  spots: List<Spot<Int>> = [:first, :last, :at(rng.below(3)), :before(anchor), :after(anchor)]
  Transfer { member, to, spot: if to < 2 { :last } else { spots[rng.below(spots.size)] } }
}

test "a batch that only adds to a group's end doesn't visit it, whatever else it does" {
  var rng = random.new(1), files = Roster<Int, Int>.new(), archived = 0
  files.add_group(0, members: numbers())
  files.add_group(1, Limits { max: size + 100 }, numbers().map(n => size + n))
  for round in 1..=size / 4 {
    // The last of these isn't a member.
    movers = List.filled_by(7, n => -7 * round - n)
    files.add_group(2, members: movers[..3])
    files.add_group(3, Limits { min: 2 }, movers[3..6])

    batch = List.filled_by(1 + rng.below(3), _ => draw_transfer(edit rng, movers))
    is_one_spot = rng.below(2) == 0
    {
      if is_one_spot {
        files.move_all(batch.map(each => each.member), batch[0].to, batch[0].spot)
      } else {
        files.transfer(batch)
      }

      archived += batch.count(each => (if is_one_spot { batch[0].to } else { each.to }) == 0)
    } catch _ {}

    for small in [2, 3] { files.remove_group(small, :hand_back) }
  }

  expect archived > size / 40 and files.members(0)?.size == size + archived
  expect files.members(1)?.size == size + 100
}

test "clearing a group doesn't visit the others, or the members that it once had" {
  var files = Roster<Int, Int>.new()
  files.add_group(-1, members: numbers())
  expect files.clear_group(-1) == numbers()

  for n in 0..size { files.add_group(n, members: [n]) }
  for _ in 0..size {
    files.add(-1, to: -1)
    expect files.clear_group(-1) == [-1]
  }
}

test "a revision doesn't visit a large group that it doesn't touch, even to find a key taken" {
  var files = Roster<Int, Int>.new()
  files.add_group(0, members: numbers())
  files.add_group(1, members: [-1])
  for _ in 0..size / 4 {
    expect files.revise([:remove(-1), :add(-1, 1, :last)]) == []
    expect files.revise([:clear_group(1), :add(-1, 1, :last)]) == []
    expect files.revise([:add(7, 1, :last)]) fails :bad_step(1, :member_exists(7))
    expect files.revise([:add_group(0, Limits {}, [])]) fails :bad_step(1, :group_exists(0))
    expect files.revise([:move(-1, 1, :after(7))]) fails :bad_step(1, :no_such_spot(1, :after(7)))
    expect files.revise([:set_limits(1, Limits { min: 2 })]) fails :bad_sizes([:too_few(1, 1, 2)])
  }
}

test "a revision can make many groups, refuse them all, or gather them" {
  var files = Roster<Int, Int>.new()
  too_small = numbers().map(n => Step<Int, Int>.add_group(n, Limits { min: 2 }, [n]))
  expect files.revise(too_small) fails :bad_sizes(refusals) and refusals.size == size

  files.revise(numbers().map(n => Step<Int, Int>.add_group(n, Limits {}, [n])))
  report = files.revise(numbers()[1..].map(n => Step<Int, Int>.merge(n, 0, :last)))
  expect report.map(change => change.member) == numbers()[1..] and files.members(0) == numbers()
}

// Returns how many groups there are at the end.
fn cut_into_batches(count: Int, batch_size: Int) -> Int {
  var files = Roster<Int, Int>.new()
  files.add_group(0, members: List.filled_by(count, n => n))
  for n in 1..count / batch_size { files.split(n - 1, :at(batch_size), into: n) }
  files.group_count()
}

test "cutting a group into many batches takes little more memory than the group did" {
  limits = tasks.Limits { memory: 4 << 20 }
  expect tasks.isolated(limits: limits, () => cut_into_batches(10_000, 10_000)) == 1
  expect tasks.isolated(limits: limits, () => cut_into_batches(10_000, 20)) == 500
}

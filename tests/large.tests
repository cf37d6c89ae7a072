// These would run out of time if a call visited members or groups that it has no need to, and out
// of memory if a group kept room for all that it ever held.
import roster { Limits, Roster, Transfer }
import tasks

const size = 200_000

fn numbers() -> List<Int> { List.filled_by(size, n => n) }

test "a batch can reverse a large, full group by naming an anchor for each member" {
  var files = Roster<Int, Int>.new()
  files.add_group(0, Limits { min: size, max: size }, numbers())
  files.transfer(numbers()
    .map(n => Transfer<Int, Int> { member: n, to: 0, spot: :before(size - 1 - n) }))
  expect files.members(0) == numbers().reversed()
}

test "a large group can be scattered over many, and gathered again" {
  var files = Roster<Int, Int>.new()
  files.add_group(-1, members: numbers())
  for n in 0..size { files.add_group(n, Limits { max: 1 }) }
  everyone = copy (files.members(-1) else panic("it was just made"))
  files.move_all(everyone, to: -1, spot: :first)
  files.transfer(numbers().map(n => Transfer<Int, Int> { member: n, to: n }))
  expect numbers().all(n => files.owner(n) == n)

  for n in 0..size { files.remove_group(n, :send_to(-1)) }
  expect files.groups() == [-1] and files.members(-1) == numbers()
}

test "adding at the end, and looking up an owner, members or limits, don't visit the group" {
  var files = Roster<Int, Int>.new()
  files.add_group(0, Limits { max: size })
  for n in 0..size {
    files.add(n, to: 0)
    expect files.owner(n) == 0 and files.limits(0) == Limits { max: size }
    expect files.members(0) is some(members) and members.size == n + 1
  }
}

test "changing a small group doesn't visit a large one" {
  var files = Roster<Int, Int>.new()
  files.add_group(0, members: numbers())
  for _ in 0..size {
    files.add_group(1, members: [-1, -2])
    files.split(1, :at(1), into: 2)
    files.swap(-1, -2)
    files.move(-1, to: 1)
    files.move_all([-1, -2], to: 2)
    files.merge(2, into: 1)
    files.set_limits(1, Limits { max: 2 })
    files.remove(-1)
    expect files.position(-2) == 0 and files.remove_group(1, :hand_back) == [-2]
  }
}

// Returns how many groups there are at the end.
fn cut_into_batches(count: Int, batch_size: Int) -> Int {
  var files = Roster<Int, Int>.new()
  files.add_group(0, members: List.filled_by(count, n => n))
  for n in 1..count / batch_size { files.split(n - 1, :at(batch_size), into: n) }
  files.group_count()
}

test "cutting a group into many batches takes little more memory than the group did" {
  limits = tasks.Limits { memory: 4 << 20 }
  expect tasks.isolated(limits: limits, () => cut_into_batches(10_000, 10_000)) == 1
  expect tasks.isolated(limits: limits, () => cut_into_batches(10_000, 20)) == 500
}

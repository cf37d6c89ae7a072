// Generated tests of memory. They're here, and not in test/unit/, since they reach into a roster's
// private lists and tables.
import random
import sim
import ./test/unit/helpers { apply }

// Makes a change that can move or remove any share of a group, by any of the calls that do so.
fn churn(edit rng: random.Rng, edit files: Roster<Int, Int>, new_key: Int) {
  from = rng.choice(files.groups()) else panic("a group is always left")
  to = rng.choice(files.groups()) else panic("a group is always left")
  var some_members = copy (files.members(from) else panic("a listed group exists"))
  count = rng.below(some_members.size + 1)
  rng.shuffle(edit some_members)
  some_members.truncate(count)
  match rng.below(9) {
    0 => for member in some_members { files.remove(member) }
    1 => for member in some_members { files.move(member, to) }
    2 => files.move_all(some_members, to)
    3 => for n in 0..200 { files.add(new_key * 200 + n, to) }
    4 if from != to => files.merge(from, into: to)
    5 => files.revise(some_members.map(member => Step<Int, Int>.remove(member)))
    6 => files.clear_group(from)
    else => files.split(from, :at(count), into: new_key)
  }
}

test "no group keeps room for many more members than it holds" (seed: u32) {
  var rng = random.new(seed), files = Roster<Int, Int>.new()
  files.add_group(0, members: List.filled_by(200, n => n))
  for new_key in 1..=1 + rng.below(20) { churn(edit rng, edit files, new_key) }

  // A list doesn't tell its capacity, but only allocates when it's asked for room that it lacks.
  for _, edit group in files.groups.entries {
    too_much = 4 * group.members.size + 16
    expect sim.bytes_allocated(() => group.members.reserve(too_much)) > 0
  }
}

// Returns steps by which any share of the members or of the groups leave, in any one way. Group 0
// always stays.
fn draw_departures(edit rng: random.Rng, files: Roster<Int, Int>) -> List<Step<Int, Int>> {
  var groups = files.groups().filter(group => group != 0)
  rng.shuffle(edit groups)
  groups.truncate(groups.size - (groups.size >> rng.below(10)))
  members = groups.flat_map(group => copy (files.members(group) else panic("it's listed")))
  match rng.below(6) {
    0 => members.map(member => Step<Int, Int>.remove(member))
    1 => groups.map(group => Step<Int, Int>.clear_group(group))
    2 => groups.map(group => Step<Int, Int>.remove_group(group, :hand_back))
    3 => groups.map(group => Step<Int, Int>.remove_group(group, :send_to(0))) + [:clear_group(0)]
    4 => groups.map(group => Step<Int, Int>.merge(group, 0, :last)) + [:clear_group(0)]
    else => members.map(member => Step<Int, Int>.remove(member))
      + groups.map(group => Step<Int, Int>.remove_group(group, :refuse))
  }
}

// Returns a roster that holds the same, and has never held more.
fn rebuilt(files: Roster<Int, Int>) -> Roster<Int, Int> {
  var fresh = Roster<Int, Int>.new()
  for group in files.groups() {
    fresh.add_group(group, members: files.members(group) else panic("it's listed"))
  }

  fresh
}

fn bytes_of_copy(files: Roster<Int, Int>) -> Int {
  var copies = List<Roster<Int, Int>>()
  bytes = sim.bytes_allocated(() => copies.push(files))
  expect copies.size == 1
  bytes
}

test "a roster and its copy take memory for what it holds, however the others left" (seed: u32) {
  var rng = random.new(seed), files = Roster<Int, Int>.new()
  files.add_group(0)
  for round in 0..3 {
    if round == 0 or rng.below(3) == 0 {
      for n in 1..=500 { files.add_group(500 * round + n, members: [500 * round + n]) }
    }

    steps = draw_departures(edit rng, files)
    if rng.below(2) == 0 {
      files.revise(steps)
    } else {
      for step in steps { apply(edit files, step) }
    }

    expect bytes_of_copy(files) <= 4 * bytes_of_copy(rebuilt(files)) + 2_000
  }

  expect sim.bytes_allocated(() => files.owners.entries.reserve(8 * files.member_count() + 128)) > 0
  expect sim.bytes_allocated(() => files.groups.entries.reserve(8 * files.group_count() + 128)) > 0
}

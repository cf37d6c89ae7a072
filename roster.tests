import random
import sim
import ./test/unit/helpers { Board, apply, board_of, go, picture_of, three_columns, words_of }

test "a member and its group can each be found from the other" {
  var board = Board.new()
  board.add_group("todo", members: ["a", "b"])
  board.add_group("done")
  expect board.owner("b") == "todo" and board.position("b") == 1
  expect board.members("todo") == ["a", "b"] and board.members("done") == []
  expect board.owner("x") is none and board.position("x") is none and board.members("x") is none
  expect board.groups() == ["todo", "done"]
  expect board.group_count() == 2 and board.member_count() == 2
}

test "a group can't reuse a key or take in a member that's already placed" {
  var board = Board.new()
  board.add_group("todo", members: ["a"])
  expect board.add_group("todo") fails :group_exists("todo")
  expect board.add_group("done", members: ["b", "a"]) fails :member_exists("a")
  expect board.add_group("done", members: ["b", "b"]) fails :listed_twice("b")
  expect board.groups() == ["todo"] and board.owner("b") is none
}

test "a group starts within its limits" {
  var board = Board.new()
  pair = Limits { min: 2, max: 2 }
  expect board.add_group("pair", pair, ["a"]) fails :too_few("pair", 1, 2)
  expect board.add_group("pair", pair, ["a", "b", "c"]) fails :too_many("pair", 3, 2)
  expect board.add_group("pair", Limits { min: 2, max: 1 }, ["a"]) fails :too_few("pair", 1, 2)
  board.add_group("pair", pair, ["a", "b"])
  expect board.limits("pair") == pair
}

test "new limits have to allow the group as it is" {
  var board = Board.new()
  board.add_group("todo", members: ["a", "b"])
  expect board.set_limits("todo", Limits { max: 1 }) fails :too_many("todo", 2, 1)
  expect board.set_limits("todo", Limits { min: 3 }) fails :too_few("todo", 2, 3)
  expect board.set_limits("done", Limits {}) fails :no_such_group("done")
  board.set_limits("todo", Limits { max: 2 })
  expect board.limits("todo") == Limits { max: 2 }
}

fn after_adding(spot: Spot<Text>) -> Text {
  var board = board_of("x: a b c; y: d")
  board.add("N", "x", spot)
  picture_of(board)
}

test "a member is added at the chosen spot" {
  expect after_adding(each(:first, :at(0), :before("a"))) == "x: N a b c; y: d"
  expect after_adding(each(:at(1), :after("a"), :before("b"))) == "x: a N b c; y: d"
  expect after_adding(each(:last, :at(3), :after("c"))) == "x: a b c N; y: d"
}

test "a spot has to be in the group" {
  spot: Spot<Text> = each(:at(-1), :at(4), :at(Int.max_value()), :before("d"), :after("N"))
  expect after_adding(spot) fails :no_such_spot("x", spot)
}

test "a member can't be added twice, or to a group that's full or missing" {
  var board = board_of("x: a b; y:")
  board.set_limits("x", Limits { max: 2 })
  expect board.add("a", "y") fails :member_exists("a")
  expect board.add("c", "x") fails :too_many("x", 3, 2)
  expect board.add("c", "z") fails :no_such_group("z")
  expect picture_of(board) == "x: a b; y:"
}

test "a member can be removed, unless its group would be too small" {
  var board = board_of("x: a b c")
  board.set_limits("x", Limits { min: 2 })
  expect board.remove("a") == "x"
  expect board.remove("a") fails :no_such_member("a")
  expect board.remove("b") fails :too_few("x", 1, 2)
  expect picture_of(board) == "x: b c"
}

fn after_moving(member: Text, to: Text, spot: Spot<Text>) -> Text {
  var board = board_of("x: a b c; y: d e")
  board.move(member, to, spot)
  picture_of(board)
}

test "a member moves to a spot in another group" {
  expect after_moving("b", "y", each(:first, :at(0), :before("d"))) == "x: a c; y: b d e"
  expect after_moving("b", "y", each(:last, :at(2), :after("e"))) == "x: a c; y: d e b"
  expect after_moving("b", "y", :before("b")) fails :no_such_spot("y", :before("b"))
}

test "a member moves within its group, and a numbered spot is where it ends up" {
  expect after_moving("a", "x", each(:at(1), :after("b"), :before("c"))) == "x: b a c; y: d e"
  expect after_moving("c", "x", each(:at(1), :after("a"), :before("b"))) == "x: a c b; y: d e"
  expect after_moving("a", "x", each(:at(2), :last)) == "x: b c a; y: d e"
  expect after_moving("b", "x", each(:at(1), :before("b"), :after("b"))) == "x: a b c; y: d e"
  expect after_moving("a", "x", :at(3)) fails :no_such_spot("x", :at(3))
}

test "a move respects the limits of both groups, but a full group can be reordered" {
  var board = board_of("x: a b; y: c")
  board.set_limits("x", Limits { min: 2, max: 2 })
  expect board.move("a", "y") fails :too_few("x", 1, 2)
  expect board.move("c", "x") fails :too_many("x", 3, 2)
  board.move("a", "x")
  expect picture_of(board) == "x: b a; y: c"
}

test "two members trade places, even in full groups" {
  var board = board_of("x: a b c; y: d e")
  board.set_limits("y", Limits { min: 2, max: 2 })
  board.swap("a", "e")
  expect picture_of(board) == "x: e b c; y: d a"
  board.swap("e", "c")
  board.swap("b", "b")
  expect board.swap("b", "z") fails :no_such_member("z")
  expect picture_of(board) == "x: c b e; y: d a"
}

fn after_batch(batch: [Transfer<Text, Text>]) -> Text {
  var board = board_of("x: a b c d; y: e f g; z:")
  board.transfer(batch)
  picture_of(board)
}

test "members that move together keep their order, however they're listed" {
  var board = board_of("x: a b c d; y: e f g; z: h i")
  board.move_all(["g", "d", "e", "a"], "z", :after("h"))
  expect picture_of(board) == "x: b c; y: f; z: h a d e g i"
  board.move_all(["g", "h"], "z", :at(1))
  expect picture_of(board) == "x: b c; y: f; z: a h g d e i"
  expect after_batch([go("a", "y", :first), go("c", "y", :first)]) == "x: b d; y: a c e f g; z:"
}

test "a batch's spots refer to the groups as they were" {
  expect after_batch([go("b", "y", :before("f")), go("f", "x", :after("b"))])
    == "x: a f c d; y: e b g; z:"
  expect after_batch([go("a", "x", :before("b")), go("b", "x", :before("a"))])
    == "x: b a c d; y: e f g; z:"
  expect after_batch([go("a", "z"), go("e", "x", :at(1))]) == "x: b e c d; y: f g; z: a"
  expect after_batch([go("a", "z"), go("b", "z", :after("a"))]) fails :no_such_spot(
    "z",
    :after("a"),
  )
  expect after_batch([go("a", "z"), go("e", "x", :at(4))]) fails :no_such_spot("x", :at(4))
}

test "different spots in the same gap each stay close to what they name" {
  expect after_batch([go("a", "y", :before("f")), go("b", "y", :at(1)), go("c", "y", :after("e"))])
    == "x: d; y: e c b a f g; z:"
  expect after_batch([go("a", "y", :before("e")), go("b", "y", :first)])
    == "x: c d; y: b a e f g; z:"
  expect after_batch([go("a", "y", :last), go("b", "y", :after("g"))]) == "x: c d; y: e f g b a; z:"
}

test "full groups can trade members in a batch" {
  var board = board_of("x: a b; y: c d; z: e f")
  for group in board.groups() { board.set_limits(group, Limits { min: 2, max: 2 }) }
  board.transfer([go("a", "y"), go("c", "z"), go("e", "x")])
  expect picture_of(board) == "x: b e; y: d a; z: f c"
}

test "one bad transfer stops the whole batch" {
  var board = board_of("x: a b; y: c; z: d")
  board.set_limits("z", Limits { min: 1, max: 1 })
  fine = go("a", "y")
  expect board.transfer([fine, go("b", "z")]) fails :too_many("z", 2, 1)
  expect board.transfer([fine, go("d", "x")]) fails :too_few("z", 0, 1)
  expect board.transfer([fine, go("q", "x")]) fails :no_such_member("q")
  expect board.transfer([fine, go("b", "q")]) fails :no_such_group("q")
  expect board.transfer([fine, go("b", "x", :after("q"))]) fails :no_such_spot("x", :after("q"))
  expect board.transfer([fine, fine]) fails :listed_twice("a")
  board.transfer([])
  expect picture_of(board) == "x: a b; y: c; z: d"
}

test "a batch to the end of a group keeps to the same order and limits as any other" {
  var board = board_of("archive: x y; p: a b c; q: d e")
  board.set_limits("archive", Limits { max: 5 })
  board.move_all(["e", "c", "a"], "archive")
  expect picture_of(board) == "archive: x y a c e; p: b; q: d"
  expect words_of(() => board.transfer([go("b", "archive")]))
    == "archive would hold 6, and its maximum is 5"
  expect picture_of(board) == "archive: x y a c e; p: b; q: d"
  board.transfer([go("x", "archive")])
  expect picture_of(board) == "archive: y a c e x; p: b; q: d"
  board.transfer([go("d", "archive"), go("y", "q")])
  expect picture_of(board) == "archive: a c e x d; p: b; q: y"
}

fn after_split(spot: Spot<Text>) -> Text {
  var board = board_of("x: a b c; y: d")
  board.split("x", spot, "z")
  picture_of(board)
}

test "a split sends the members behind the spot to a new group" {
  expect after_split(each(:at(1), :after("a"), :before("b"))) == "x: a; y: d; z: b c"
  expect after_split(:first) == "x:; y: d; z: a b c" and after_split(:last) == "x: a b c; y: d; z:"
  expect after_split(:before("d")) fails :no_such_spot("x", :before("d"))
}

test "both halves of a split have to be within their limits" {
  var board = board_of("x: a b c d; y:")
  board.set_limits("x", Limits { min: 2 })
  expect board.split("x", :at(1), "z") fails :too_few("x", 1, 2)
  expect board.split("x", :at(2), "z", Limits { max: 1 }) fails :too_many("z", 2, 1)
  expect board.split("x", :at(2), "y") fails :group_exists("y")
  expect picture_of(board) == "x: a b c d; y:"
}

test "a merge moves a whole group to a spot, if there's room" {
  var board = board_of("x: a b; y: c d; z: e")
  board.set_limits("x", Limits { min: 2 })
  board.set_limits("z", Limits { max: 2 })
  expect board.merge("x", "z") fails :too_many("z", 3, 2)
  expect board.merge("x", "x") fails :into_itself("x")
  board.merge("x", "y", :after("c"))
  expect picture_of(board) == "y: c a b d; z: e"
}

test "by default, only an empty group can be removed" {
  var board = board_of("w:; x: a b; y:; z:")
  expect board.remove_group("x") fails :not_empty("x")
  expect board.remove_group("w") == []
  expect board.remove_group("w") fails :no_such_group("w")
  expect picture_of(board) == "x: a b; y:; z:"
}

test "a removed group's members can be handed back, and placed again" {
  var board = board_of("x: a b; y: c")
  expect board.remove_group("x", :hand_back) == ["a", "b"]
  expect board.owner("a") is none
  board.add_group("x", members: ["b"])
  expect picture_of(board) == "y: c; x: b"
}

test "a removed group's members can be sent to a fallback that has room" {
  var board = board_of("w:; x: a b; y: c; z:")
  board.set_limits("z", Limits { max: 1 })
  expect board.remove_group("x", :send_to("z")) fails :too_many("z", 2, 1)
  expect board.remove_group("x", :send_to("x")) fails :into_itself("x")
  expect board.remove_group("w", :send_to("q")) fails :no_such_group("q")
  expect board.remove_group("x", :send_to("y")) == []
  expect picture_of(board) == "w:; y: c a b; z:"
}

test "a refusal names the key that's unknown, and not the other one" {
  var board = board_of("x: a b; y: c")
  expect board.swap("q", "a") fails :no_such_member("q")
  expect board.swap("a", "q") fails :no_such_member("q")
  expect board.merge("q", "x") fails :no_such_group("q")
  expect board.merge("x", "q") fails :no_such_group("q")
  expect board.split("q", :first, "z") fails :no_such_group("q")
  expect board.move("q", "x") fails :no_such_member("q")
  expect board.move("a", "q") fails :no_such_group("q")
  expect board.remove_group("q", :send_to("x")) fails :no_such_group("q")
}

type Team = red | blue
data Player { club: Text, number: Int }

test "keys can be the caller's own variants and records" {
  var teams = Roster<Team, Player>.new()
  keeper = Player { club: "Rovers", number: 1 }
  teams.add_group(:red, members: [keeper])
  teams.add_group(:blue)
  teams.move_all([keeper], :blue)
  expect teams.owner(keeper) == :blue and teams.members(:red) == []
}

fn message(refusal: Refusal<Text, Text>) -> Text { "{refusal}" }

test "a refusal says what's wrong" {
  expect message(:no_such_group("todo")) == "there's no group todo"
  expect message(:group_exists("todo")) == "there's already a group todo"
  expect message(:not_empty("todo")) == "todo still has members"
  expect message(:into_itself("todo")) == "todo can't be merged into itself"
  expect message(:no_such_member("a")) == "a isn't a member"
  expect message(:member_exists("a")) == "a is already a member"
  expect message(:listed_twice("a")) == "a is listed twice"
  expect message(:too_many("todo", 3, 2)) == "todo would hold 3, and its maximum is 2"
  expect message(:too_few("todo", 1, 2)) == "todo would hold 1, and its minimum is 2"
}

test "a refusal gives a spot in words" {
  expect message(:no_such_spot("todo", :before("q"))) == "todo has no spot before q"
  expect message(:no_such_spot("todo", :after("q"))) == "todo has no spot after q"
  expect message(:no_such_spot("todo", :at(7))) == "todo has no spot at index 7"
  expect message(:no_such_spot("todo", :first)) == "todo has no first spot"
  expect message(:no_such_spot("todo", :last)) == "todo has no last spot"
}

test "a spot's member prints just as it does in the other refusals" (member: Text) {
  shown = message(:no_such_member(member)).trim_suffix(" isn't a member")
  expect message(:no_such_spot("todo", :before(member))) == "todo has no spot before {shown}"
  expect message(:no_such_spot("todo", :after(member))) == "todo has no spot after {shown}"
}

fn todo_and_done() -> Board {
  var board = board_of("todo: a b c; done: d")
  board.set_limits("done", Limits { max: 1 })
  board
}

test "a change to a missing spot is refused in words" {
  var board = todo_and_done()
  expect words_of(() => board.add("x", "todo", :after("fix the door")))
    == "todo has no spot after fix the door"
  expect board.owner("x") is none
  expect words_of(() => board.move("a", "todo", :at(3))) == "todo has no spot at index 3"
  board.move("a", "todo", :at(2))
  expect picture_of(board) == "todo: b c a; done: d"
}

test "a spot is put in words when the keys are Ints" {
  var files = Roster<Int, Int>.new()
  files.add_group(7, members: [1, 2])
  expect words_of(() => files.split(7, :before(9), into: 8)) == "7 has no spot before 9"
  expect files.members(8) is none
}

test "moving nobody to a missing group is refused, whatever the spot is" {
  var board = todo_and_done()
  expect board.move_all([], "dnoe") fails :no_such_group("dnoe")
  expect words_of(() => board.move_all([], "dnoe")) == "there's no group dnoe"
  spot: Spot<Text> = each(:first, :at(0), :at(-1), :before("q"), :after("a"))
  expect board.move_all([], "dnoe", spot) fails :no_such_group("dnoe")
  expect picture_of(board) == "todo: a b c; done: d"
}

test "moving nobody to a missing spot is refused" {
  var board = todo_and_done()
  spot: Spot<Text> = each(:before("a"), :after("q"), :at(2), :at(-1), :at(Int.max_value()))
  expect board.move_all([], "done", spot) fails :no_such_spot("done", spot)
  expect words_of(() => board.move_all([], "done", :before("a"))) == "done has no spot before a"
  expect words_of(() => board.move_all([], "done", :at(2))) == "done has no spot at index 2"
  expect words_of(() => board.move_all([], "done", :at(-1))) == "done has no spot at index -1"
  expect picture_of(board) == "todo: a b c; done: d"
}

test "moving nobody to a spot that exists changes nothing, even in a full group" {
  var board = todo_and_done()
  board.move_all([], "done")
  board.move_all([], "done", each(:first, :at(0), :at(1), :before("d"), :after("d")))
  expect picture_of(board) == "todo: a b c; done: d"
}

test "with no groups, an empty transfer is accepted but moving nobody is refused" {
  var board = Board.new()
  board.transfer([])
  expect board.move_all([], "todo") fails :no_such_group("todo")
}

test "a cleared group hands back its members in order, and keeps its place and its limits" {
  var board = three_columns()
  expect board.clear_group("done") == ["f", "d", "e"]
  expect picture_of(board) == "todo: a b c; done:; later: g"
    and board.limits("done") == Limits { max: 3 }
  expect board.member_count() == 4 and board.owner("d") is none and board.position("d") is none
}

test "a cleared group can be cleared again or refilled, and its members' keys are free" {
  var board = three_columns()
  board.clear_group("done")
  expect board.clear_group("done") == []
  board.add("d", "todo", :first)
  board.move_all(["a", "b", "c"], "done")
  expect words_of(() => board.move("g", "done")) == "done would hold 4, and its maximum is 3"
  expect picture_of(board) == "todo: d; done: a b c; later: g"
}

test "a missing group can't be cleared" {
  var board = three_columns()
  expect words_of(() => board.clear_group("gone")) == "there's no group gone"
  expect picture_of(board) == "todo: a b c; done: f d e; later: g"
}

test "a group with a minimum can't be cleared" {
  var board = three_columns()
  least = each(1, 3)
  board.set_limits("done", Limits { min: least })
  expect board.clear_group("done") fails :too_few("done", 0, given) and given == least
  expect picture_of(board) == "todo: a b c; done: f d e; later: g"
}

// Makes a change that can move or remove any share of a group, by any of the calls that do so.
fn churn(edit rng: random.Rng, edit files: Roster<Int, Int>, new_key: Int) {
  from = rng.choice(files.groups()) else panic("a group is always left")
  to = rng.choice(files.groups()) else panic("a group is always left")
  var some_members = copy (files.members(from) else panic("a listed group exists"))
  count = rng.below(some_members.size + 1)
  rng.shuffle(edit some_members)
  some_members.truncate(count)
  match rng.below(9) {
    0 => for member in some_members { files.remove(member) }
    1 => for member in some_members { files.move(member, to) }
    2 => files.move_all(some_members, to)
    3 => for n in 0..200 { files.add(new_key * 200 + n, to) }
    4 if from != to => files.merge(from, into: to)
    5 => files.revise(some_members.map(member => Step<Int, Int>.remove(member)))
    6 => files.clear_group(from)
    else => files.split(from, :at(count), into: new_key)
  }
}

test "no group keeps room for many more members than it holds" (seed: u32) {
  var rng = random.new(seed), files = Roster<Int, Int>.new()
  files.add_group(0, members: List.filled_by(200, n => n))
  for new_key in 1..=1 + rng.below(20) { churn(edit rng, edit files, new_key) }

  // A list doesn't tell its capacity, but only allocates when it's asked for room that it lacks.
  for _, edit group in files.groups {
    too_much = 4 * group.members.size + 16
    expect sim.bytes_allocated(() => group.members.reserve(too_much)) > 0
  }
}

// Returns steps by which any share of the members or of the groups leave, in any one way. Group 0
// always stays.
fn draw_departures(edit rng: random.Rng, files: Roster<Int, Int>) -> List<Step<Int, Int>> {
  var groups = files.groups().filter(group => group != 0)
  rng.shuffle(edit groups)
  groups.truncate(groups.size - (groups.size >> rng.below(10)))
  members = groups.flat_map(group => copy (files.members(group) else panic("it's listed")))
  match rng.below(6) {
    0 => members.map(member => Step<Int, Int>.remove(member))
    1 => groups.map(group => Step<Int, Int>.clear_group(group))
    2 => groups.map(group => Step<Int, Int>.remove_group(group, :hand_back))
    3 => groups.map(group => Step<Int, Int>.remove_group(group, :send_to(0))) + [:clear_group(0)]
    4 => groups.map(group => Step<Int, Int>.merge(group, 0, :last)) + [:clear_group(0)]
    else => members.map(member => Step<Int, Int>.remove(member))
      + groups.map(group => Step<Int, Int>.remove_group(group, :refuse))
  }
}

// Returns a roster that holds the same, and has never held more.
fn rebuilt(files: Roster<Int, Int>) -> Roster<Int, Int> {
  var fresh = Roster<Int, Int>.new()
  for group in files.groups() {
    fresh.add_group(group, members: files.members(group) else panic("it's listed"))
  }

  fresh
}

fn bytes_of_copy(files: Roster<Int, Int>) -> Int {
  var copies = List<Roster<Int, Int>>()
  bytes = sim.bytes_allocated(() => copies.push(files))
  expect copies.size == 1
  bytes
}

test "a roster and its copy take memory for what it holds, however the others left" (seed: u32) {
  var rng = random.new(seed), files = Roster<Int, Int>.new()
  files.add_group(0)
  for round in 0..3 {
    if round == 0 or rng.below(3) == 0 {
      for n in 1..=500 { files.add_group(500 * round + n, members: [500 * round + n]) }
    }

    steps = draw_departures(edit rng, files)
    if rng.below(2) == 0 {
      files.revise(steps)
    } else {
      for step in steps { apply(edit files, step) }
    }

    expect bytes_of_copy(files) <= 4 * bytes_of_copy(rebuilt(files)) + 2_000
  }

  expect sim.bytes_allocated(() => files.owners.reserve(8 * files.member_count() + 128)) > 0
  expect sim.bytes_allocated(() => files.groups.reserve(8 * files.group_count() + 128)) > 0
}

// Examples of the lookups, and of the changes other than batches and revisions.
import roster { Limits, Roster, Spot }
import ./helpers { Board, board_of, picture_of, three_columns, words_of }

test "a member and its group can each be found from the other" {
  var board = Board.new()
  board.add_group("todo", members: ["a", "b"])
  board.add_group("done")
  expect board.owner("b") == "todo" and board.position("b") == 1
  expect board.members("todo") == ["a", "b"] and board.members("done") == []
  expect board.owner("x") is none and board.position("x") is none and board.members("x") is none
  expect board.groups() == ["todo", "done"]
  expect board.group_count() == 2 and board.member_count() == 2
}

test "a group can't reuse a key or take in a member that's already placed" {
  var board = Board.new()
  board.add_group("todo", members: ["a"])
  expect board.add_group("todo") fails :group_exists("todo")
  expect board.add_group("done", members: ["b", "a"]) fails :member_exists("a")
  expect board.add_group("done", members: ["b", "b"]) fails :listed_twice("b")
  expect board.groups() == ["todo"] and board.owner("b") is none
}

test "a group starts within its limits" {
  var board = Board.new()
  pair = Limits { min: 2, max: 2 }
  expect board.add_group("pair", pair, ["a"]) fails :too_few("pair", 1, 2)
  expect board.add_group("pair", pair, ["a", "b", "c"]) fails :too_many("pair", 3, 2)
  expect board.add_group("pair", Limits { min: 2, max: 1 }, ["a"]) fails :too_few("pair", 1, 2)
  board.add_group("pair", pair, ["a", "b"])
  expect board.limits("pair") == pair
}

test "new limits have to allow the group as it is" {
  var board = Board.new()
  board.add_group("todo", members: ["a", "b"])
  expect board.set_limits("todo", Limits { max: 1 }) fails :too_many("todo", 2, 1)
  expect board.set_limits("todo", Limits { min: 3 }) fails :too_few("todo", 2, 3)
  expect board.set_limits("done", Limits {}) fails :no_such_group("done")
  board.set_limits("todo", Limits { max: 2 })
  expect board.limits("todo") == Limits { max: 2 }
}

fn after_adding(spot: Spot<Text>) -> Text {
  var board = board_of("x: a b c; y: d")
  board.add("N", "x", spot)
  picture_of(board)
}

test "a member is added at the chosen spot" {
  expect after_adding(each(:first, :at(0), :before("a"))) == "x: N a b c; y: d"
  expect after_adding(each(:at(1), :after("a"), :before("b"))) == "x: a N b c; y: d"
  expect after_adding(each(:last, :at(3), :after("c"))) == "x: a b c N; y: d"
}

test "a spot has to be in the group" {
  spot: Spot<Text> = each(:at(-1), :at(4), :at(Int.max_value()), :before("d"), :after("N"))
  expect after_adding(spot) fails :no_such_spot("x", spot)
}

test "a member can't be added twice, or to a group that's full or missing" {
  var board = board_of("x: a b; y:")
  board.set_limits("x", Limits { max: 2 })
  expect board.add("a", "y") fails :member_exists("a")
  expect board.add("c", "x") fails :too_many("x", 3, 2)
  expect board.add("c", "z") fails :no_such_group("z")
  expect picture_of(board) == "x: a b; y:"
}

test "a member can be removed, unless its group would be too small" {
  var board = board_of("x: a b c")
  board.set_limits("x", Limits { min: 2 })
  expect board.remove("a") == "x"
  expect board.remove("a") fails :no_such_member("a")
  expect board.remove("b") fails :too_few("x", 1, 2)
  expect picture_of(board) == "x: b c"
}

fn after_moving(member: Text, to: Text, spot: Spot<Text>) -> Text {
  var board = board_of("x: a b c; y: d e")
  board.move(member, to, spot)
  picture_of(board)
}

test "a member moves to a spot in another group" {
  expect after_moving("b", "y", each(:first, :at(0), :before("d"))) == "x: a c; y: b d e"
  expect after_moving("b", "y", each(:last, :at(2), :after("e"))) == "x: a c; y: d e b"
  expect after_moving("b", "y", :before("b")) fails :no_such_spot("y", :before("b"))
}

test "a member moves within its group, and a numbered spot is where it ends up" {
  expect after_moving("a", "x", each(:at(1), :after("b"), :before("c"))) == "x: b a c; y: d e"
  expect after_moving("c", "x", each(:at(1), :after("a"), :before("b"))) == "x: a c b; y: d e"
  expect after_moving("a", "x", each(:at(2), :last)) == "x: b c a; y: d e"
  expect after_moving("b", "x", each(:at(1), :before("b"), :after("b"))) == "x: a b c; y: d e"
  expect after_moving("a", "x", :at(3)) fails :no_such_spot("x", :at(3))
}

test "a move respects the limits of both groups, but a full group can be reordered" {
  var board = board_of("x: a b; y: c")
  board.set_limits("x", Limits { min: 2, max: 2 })
  expect board.move("a", "y") fails :too_few("x", 1, 2)
  expect board.move("c", "x") fails :too_many("x", 3, 2)
  board.move("a", "x")
  expect picture_of(board) == "x: b a; y: c"
}

test "two members trade places, even in full groups" {
  var board = board_of("x: a b c; y: d e")
  board.set_limits("y", Limits { min: 2, max: 2 })
  board.swap("a", "e")
  expect picture_of(board) == "x: e b c; y: d a"
  board.swap("e", "c")
  board.swap("b", "b")
  expect board.swap("b", "z") fails :no_such_member("z")
  expect picture_of(board) == "x: c b e; y: d a"
}

fn after_split(spot: Spot<Text>) -> Text {
  var board = board_of("x: a b c; y: d")
  board.split("x", spot, "z")
  picture_of(board)
}

test "a split sends the members behind the spot to a new group" {
  expect after_split(each(:at(1), :after("a"), :before("b"))) == "x: a; y: d; z: b c"
  expect after_split(:first) == "x:; y: d; z: a b c" and after_split(:last) == "x: a b c; y: d; z:"
  expect after_split(:before("d")) fails :no_such_spot("x", :before("d"))
}

test "both halves of a split have to be within their limits" {
  var board = board_of("x: a b c d; y:")
  board.set_limits("x", Limits { min: 2 })
  expect board.split("x", :at(1), "z") fails :too_few("x", 1, 2)
  expect board.split("x", :at(2), "z", Limits { max: 1 }) fails :too_many("z", 2, 1)
  expect board.split("x", :at(2), "y") fails :group_exists("y")
  expect picture_of(board) == "x: a b c d; y:"
}

test "a merge moves a whole group to a spot, if there's room" {
  var board = board_of("x: a b; y: c d; z: e")
  board.set_limits("x", Limits { min: 2 })
  board.set_limits("z", Limits { max: 2 })
  expect board.merge("x", "z") fails :too_many("z", 3, 2)
  expect board.merge("x", "x") fails :into_itself("x")
  board.merge("x", "y", :after("c"))
  expect picture_of(board) == "y: c a b d; z: e"
}

test "by default, only an empty group can be removed" {
  var board = board_of("w:; x: a b; y:; z:")
  expect board.remove_group("x") fails :not_empty("x")
  expect board.remove_group("w") == []
  expect board.remove_group("w") fails :no_such_group("w")
  expect picture_of(board) == "x: a b; y:; z:"
}

test "a removed group's members can be handed back, and placed again" {
  var board = board_of("x: a b; y: c")
  expect board.remove_group("x", :hand_back) == ["a", "b"]
  expect board.owner("a") is none
  board.add_group("x", members: ["b"])
  expect picture_of(board) == "y: c; x: b"
}

test "a removed group's members can be sent to a fallback that has room" {
  var board = board_of("w:; x: a b; y: c; z:")
  board.set_limits("z", Limits { max: 1 })
  expect board.remove_group("x", :send_to("z")) fails :too_many("z", 2, 1)
  expect board.remove_group("x", :send_to("x")) fails :into_itself("x")
  expect board.remove_group("w", :send_to("q")) fails :no_such_group("q")
  expect board.remove_group("x", :send_to("y")) == []
  expect picture_of(board) == "w:; y: c a b; z:"
}

type Team = red | blue
data Player { club: Text, number: Int }

test "keys can be the caller's own variants and records" {
  var teams = Roster<Team, Player>.new()
  keeper = Player { club: "Rovers", number: 1 }
  teams.add_group(:red, members: [keeper])
  teams.add_group(:blue)
  teams.move_all([keeper], :blue)
  expect teams.owner(keeper) == :blue and teams.members(:red) == []
}

test "a cleared group hands back its members in order, and keeps its place and its limits" {
  var board = three_columns()
  expect board.clear_group("done") == ["f", "d", "e"]
  expect picture_of(board) == "todo: a b c; done:; later: g"
    and board.limits("done") == Limits { max: 3 }
  expect board.member_count() == 4 and board.owner("d") is none and board.position("d") is none
}

test "a cleared group can be cleared again or refilled, and its members' keys are free" {
  var board = three_columns()
  board.clear_group("done")
  expect board.clear_group("done") == []
  board.add("d", "todo", :first)
  board.move_all(["a", "b", "c"], "done")
  expect words_of(() => board.move("g", "done")) == "done would hold 4, and its maximum is 3"
  expect picture_of(board) == "todo: d; done: a b c; later: g"
}

test "a missing group can't be cleared" {
  var board = three_columns()
  expect words_of(() => board.clear_group("gone")) == "there's no group gone"
  expect picture_of(board) == "todo: a b c; done: f d e; later: g"
}

test "a group with a minimum can't be cleared" {
  var board = three_columns()
  least = each(1, 3)
  board.set_limits("done", Limits { min: least })
  expect board.clear_group("done") fails :too_few("done", 0, given) and given == least
  expect picture_of(board) == "todo: a b c; done: f d e; later: g"
}

test "limits allow just the sizes from their minimum to their maximum" {
  expect [1, 2, 3, 4].filter(size => Limits { min: 2, max: 3 }.allows(size)) == [2, 3]
  expect Limits {}.allows(each(0, Int.max_value())) and not Limits {}.allows(-1)
  expect not Limits { min: 3, max: 2 }.allows(each(2, 3))
}

test "a copy keeps its own groups, limits and ages, so putting it back undoes a change" {
  var board = board_of("x: a b; y: c")
  board.set_limits("x", Limits { min: 2, max: 2 })
  kept = copy board
  expect board.remove_group("x", :hand_back) == ["a", "b"]
  board.add_group("x", members: ["b"])
  expect picture_of(board) == "y: c; x: b"
  expect board.limits("x") == Limits {} and board.owner("a") is none
  expect picture_of(kept) == "x: a b; y: c"

  board = kept
  expect words_of(() => board.remove("a")) == "x would hold 1, and its minimum is 2"
  board.add_group("z")
  expect board.groups() == ["x", "y", "z"]
}

test "the groups that stay are as they were after most of the others have left" {
  var board = Board.new()
  board.add_group("keep", Limits { min: 1, max: 3 }, ["k", "j"])
  for n in 0..1_000 { board.add_group("g{n}", members: ["m{n}"]) }
  for n in 0..1_000 {
    if n != 7 and n != 500 { expect board.remove_group("g{n}", :hand_back) == ["m{n}"] }
  }

  board.add_group("g0", members: ["m0"])
  expect picture_of(board) == "keep: k j; g7: m7; g500: m500; g0: m0"
  expect board.member_count() == 5 and board.limits("keep") == Limits { min: 1, max: 3 }
  expect board.owner("m500") == "g500" and board.owner("m1") is none
}

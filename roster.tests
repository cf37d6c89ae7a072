type Board = Roster<Text, Text>

test "a member and its group can each be found from the other" {
  var board = Board.new()
  board.add_group("todo", members: ["a", "b"])
  board.add_group("done")
  expect board.owner("b") == "todo" and board.position("b") == 1
  expect board.members("todo") == ["a", "b"] and board.members("done") == []
  expect board.owner("x") is none and board.position("x") is none and board.members("x") is none
  expect board.groups() == ["todo", "done"]
  expect board.group_count() == 2 and board.member_count() == 2
}

test "a group can't reuse a key or take in a member that's already placed" {
  var board = Board.new()
  board.add_group("todo", members: ["a"])
  expect board.add_group("todo") fails :group_exists("todo")
  expect board.add_group("done", members: ["b", "a"]) fails :member_exists("a")
  expect board.add_group("done", members: ["b", "b"]) fails :listed_twice("b")
  expect board.groups() == ["todo"] and board.owner("b") is none
}

test "a group starts within its limits" {
  var board = Board.new()
  pair = Limits { min: 2, max: 2 }
  expect board.add_group("pair", pair, ["a"]) fails :too_few("pair", 1, 2)
  expect board.add_group("pair", pair, ["a", "b", "c"]) fails :too_many("pair", 3, 2)
  expect board.add_group("pair", Limits { min: 2, max: 1 }, ["a"]) fails :too_few("pair", 1, 2)
  board.add_group("pair", pair, ["a", "b"])
  expect board.limits("pair") == pair
}

test "new limits have to allow the group as it is" {
  var board = Board.new()
  board.add_group("todo", members: ["a", "b"])
  expect board.set_limits("todo", Limits { max: 1 }) fails :too_many("todo", 2, 1)
  expect board.set_limits("todo", Limits { min: 3 }) fails :too_few("todo", 2, 3)
  expect board.set_limits("done", Limits {}) fails :no_such_group("done")
  board.set_limits("todo", Limits { max: 2 })
  expect board.limits("todo") == Limits { max: 2 }
}

fn message(refusal: Refusal<Text, Text>) -> Text { "{refusal}" }

test "a refusal says what's wrong" {
  expect message(:no_such_group("todo")) == "there's no group todo"
  expect message(:group_exists("todo")) == "there's already a group todo"
  expect message(:member_exists("a")) == "a is already a member"
  expect message(:listed_twice("a")) == "a is listed twice"
  expect message(:too_many("todo", 3, 2)) == "todo would hold 3, and its maximum is 2"
  expect message(:too_few("todo", 1, 2)) == "todo would hold 1, and its minimum is 2"
}

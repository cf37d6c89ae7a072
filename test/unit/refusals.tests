// Examples of what a refusal names, and of the words in which it prints.
import roster { Refusal, Roster }
import ./helpers { board_of, picture_of, todo_and_done, words_of }

test "a refusal names the key that's unknown, and not the other one" {
  var board = board_of("x: a b; y: c")
  expect board.swap("q", "a") fails :no_such_member("q")
  expect board.swap("a", "q") fails :no_such_member("q")
  expect board.merge("q", "x") fails :no_such_group("q")
  expect board.merge("x", "q") fails :no_such_group("q")
  expect board.split("q", :first, "z") fails :no_such_group("q")
  expect board.move("q", "x") fails :no_such_member("q")
  expect board.move("a", "q") fails :no_such_group("q")
  expect board.remove_group("q", :send_to("x")) fails :no_such_group("q")
}

fn message(refusal: Refusal<Text, Text>) -> Text { "{refusal}" }

test "a refusal says what's wrong" {
  expect message(:no_such_group("todo")) == "there's no group todo"
  expect message(:group_exists("todo")) == "there's already a group todo"
  expect message(:not_empty("todo")) == "todo still has members"
  expect message(:into_itself("todo")) == "todo can't be merged into itself"
  expect message(:no_such_member("a")) == "a isn't a member"
  expect message(:member_exists("a")) == "a is already a member"
  expect message(:listed_twice("a")) == "a is listed twice"
  expect message(:too_many("todo", 3, 2)) == "todo would hold 3, and its maximum is 2"
  expect message(:too_few("todo", 1, 2)) == "todo would hold 1, and its minimum is 2"
}

test "a refusal gives a spot in words" {
  expect message(:no_such_spot("todo", :before("q"))) == "todo has no spot before q"
  expect message(:no_such_spot("todo", :after("q"))) == "todo has no spot after q"
  expect message(:no_such_spot("todo", :at(7))) == "todo has no spot at index 7"
  expect message(:no_such_spot("todo", :first)) == "todo has no first spot"
  expect message(:no_such_spot("todo", :last)) == "todo has no last spot"
}

test "a spot's member prints just as it does in the other refusals" (member: Text) {
  shown = message(:no_such_member(member)).trim_suffix(" isn't a member")
  expect message(:no_such_spot("todo", :before(member))) == "todo has no spot before {shown}"
  expect message(:no_such_spot("todo", :after(member))) == "todo has no spot after {shown}"
}

test "a change to a missing spot is refused in words" {
  var board = todo_and_done()
  expect words_of(() => board.add("x", "todo", :after("fix the door")))
    == "todo has no spot after fix the door"
  expect board.owner("x") is none
  expect words_of(() => board.move("a", "todo", :at(3))) == "todo has no spot at index 3"
  board.move("a", "todo", :at(2))
  expect picture_of(board) == "todo: b c a; done: d"
}

test "a spot is put in words when the keys are Ints" {
  var files = Roster<Int, Int>.new()
  files.add_group(7, members: [1, 2])
  expect words_of(() => files.split(7, :before(9), into: 8)) == "7 has no spot before 9"
  expect files.members(8) is none
}

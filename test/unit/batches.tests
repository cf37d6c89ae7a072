// Examples of `transfer` and `move_all`.
import roster { Limits, Spot, Transfer }
import ./helpers { Board, board_of, picture_of, todo_and_done, words_of }

fn go(member: Text, to: Text, spot: Spot<Text> = :last) -> Transfer<Text, Text> {
  Transfer { member, to, spot }
}

fn after_batch(batch: [Transfer<Text, Text>]) -> Text {
  var board = board_of("x: a b c d; y: e f g; z:")
  board.transfer(batch)
  picture_of(board)
}

test "members that move together keep their order, however they're listed" {
  var board = board_of("x: a b c d; y: e f g; z: h i")
  board.move_all(["g", "d", "e", "a"], "z", :after("h"))
  expect picture_of(board) == "x: b c; y: f; z: h a d e g i"
  board.move_all(["g", "h"], "z", :at(1))
  expect picture_of(board) == "x: b c; y: f; z: a h g d e i"
  expect after_batch([go("a", "y", :first), go("c", "y", :first)]) == "x: b d; y: a c e f g; z:"
}

test "a batch's spots refer to the groups as they were" {
  expect after_batch([go("b", "y", :before("f")), go("f", "x", :after("b"))])
    == "x: a f c d; y: e b g; z:"
  expect after_batch([go("a", "x", :before("b")), go("b", "x", :before("a"))])
    == "x: b a c d; y: e f g; z:"
  expect after_batch([go("a", "z"), go("e", "x", :at(1))]) == "x: b e c d; y: f g; z: a"
  expect after_batch([go("a", "z"), go("b", "z", :after("a"))]) fails :no_such_spot(
    "z",
    :after("a"),
  )
  expect after_batch([go("a", "z"), go("e", "x", :at(4))]) fails :no_such_spot("x", :at(4))
}

test "different spots in the same gap each stay close to what they name" {
  expect after_batch([go("a", "y", :before("f")), go("b", "y", :at(1)), go("c", "y", :after("e"))])
    == "x: d; y: e c b a f g; z:"
  expect after_batch([go("a", "y", :before("e")), go("b", "y", :first)])
    == "x: c d; y: b a e f g; z:"
  expect after_batch([go("a", "y", :last), go("b", "y", :after("g"))]) == "x: c d; y: e f g b a; z:"
}

test "full groups can trade members in a batch" {
  var board = board_of("x: a b; y: c d; z: e f")
  for group in board.groups() { board.set_limits(group, Limits { min: 2, max: 2 }) }
  board.transfer([go("a", "y"), go("c", "z"), go("e", "x")])
  expect picture_of(board) == "x: b e; y: d a; z: f c"
}

test "one bad transfer stops the whole batch" {
  var board = board_of("x: a b; y: c; z: d")
  board.set_limits("z", Limits { min: 1, max: 1 })
  fine = go("a", "y")
  expect board.transfer([fine, go("b", "z")]) fails :too_many("z", 2, 1)
  expect board.transfer([fine, go("d", "x")]) fails :too_few("z", 0, 1)
  expect board.transfer([fine, go("q", "x")]) fails :no_such_member("q")
  expect board.transfer([fine, go("b", "q")]) fails :no_such_group("q")
  expect board.transfer([fine, go("b", "x", :after("q"))]) fails :no_such_spot("x", :after("q"))
  expect board.transfer([fine, fine]) fails :listed_twice("a")
  board.transfer([])
  expect picture_of(board) == "x: a b; y: c; z: d"
}

test "a batch to the end of a group keeps to the same order and limits as any other" {
  var board = board_of("archive: x y; p: a b c; q: d e")
  board.set_limits("archive", Limits { max: 5 })
  board.move_all(["e", "c", "a"], "archive")
  expect picture_of(board) == "archive: x y a c e; p: b; q: d"
  expect words_of(() => board.transfer([go("b", "archive")]))
    == "archive would hold 6, and its maximum is 5"
  expect picture_of(board) == "archive: x y a c e; p: b; q: d"
  board.transfer([go("x", "archive")])
  expect picture_of(board) == "archive: y a c e x; p: b; q: d"
  board.transfer([go("d", "archive"), go("y", "q")])
  expect picture_of(board) == "archive: a c e x d; p: b; q: y"
}

test "moving nobody to a missing group is refused, whatever the spot is" {
  var board = todo_and_done()
  expect board.move_all([], "dnoe") fails :no_such_group("dnoe")
  expect words_of(() => board.move_all([], "dnoe")) == "there's no group dnoe"
  spot: Spot<Text> = each(:first, :at(0), :at(-1), :before("q"), :after("a"))
  expect board.move_all([], "dnoe", spot) fails :no_such_group("dnoe")
  expect picture_of(board) == "todo: a b c; done: d"
}

test "moving nobody to a missing spot is refused" {
  var board = todo_and_done()
  spot: Spot<Text> = each(:before("a"), :after("q"), :at(2), :at(-1), :at(Int.max_value()))
  expect board.move_all([], "done", spot) fails :no_such_spot("done", spot)
  expect words_of(() => board.move_all([], "done", :before("a"))) == "done has no spot before a"
  expect words_of(() => board.move_all([], "done", :at(2))) == "done has no spot at index 2"
  expect words_of(() => board.move_all([], "done", :at(-1))) == "done has no spot at index -1"
  expect picture_of(board) == "todo: a b c; done: d"
}

test "moving nobody to a spot that exists changes nothing, even in a full group" {
  var board = todo_and_done()
  board.move_all([], "done")
  board.move_all([], "done", each(:first, :at(0), :at(1), :before("d"), :after("d")))
  expect picture_of(board) == "todo: a b c; done: d"
}

test "with no groups, an empty transfer is accepted but moving nobody is refused" {
  var board = Board.new()
  board.transfer([])
  expect board.move_all([], "todo") fails :no_such_group("todo")
}

test "members from a group that a split made go behind those from older ones" {
  var board = board_of("x: a b c; y: d; done: e")
  board.split("x", :after("a"), into: "z")
  board.move_all(["b", "d", "a"], "done")
  expect picture_of(board) == "x:; y:; done: e a d b; z: c"
}

test "a member that leaves still separates the spots on its two sides" {
  var board = board_of("x: a b c; y: p q r s t")
  board.transfer([
    go("b", "y"),
    go("p", "x", :before("c")),
    go("q", "x", :at(1)),
    go("r", "x", :after("b")),
    go("s", "x", :before("b")),
    go("t", "x", :after("a")),
  ])
  expect picture_of(board) == "x: a t s r q p c; y: b"
}

test "a numbered spot doesn't count the batch's other arrivals" {
  var board = board_of("x: a b; y:")
  expect words_of(() => board.transfer([go("a", "y", :at(0)), go("b", "y", :at(1))]))
    == "y has no spot at index 1"
  expect picture_of(board) == "x: a b; y:"
  board.transfer([go("b", "y", :at(0)), go("a", "y")])
  expect picture_of(board) == "x:; y: b a"
}

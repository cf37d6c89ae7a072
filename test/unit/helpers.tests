// What the tests share. It has no tests of its own.
import roster { Limits, Roster, Step }

pub type Board = Roster<Text, Text>

// Builds a board from a picture such as "x: a b c; y:", with no limits.
pub fn board_of(picture: Str) -> Board {
  var board = Board.new()
  for column in picture.split(';') {
    (group, members) = column.trim().cut(':')
    board.add_group(group, members: (members else "").words().map(member => "{member}"))
  }

  board
}

// Draws a board as board_of reads it, and checks each member's lookups along the way.
pub fn picture_of(board: Board) -> Text {
  var columns = List<Text>(), count = 0
  for group in board.groups() {
    members = board.members(group) else panic("a listed group exists")
    var column = "{group}:"
    for at, member in members {
      expect board.owner(member) == group and board.position(member) == at
      column.add(" {member}")
    }

    columns.push(column)
    count += members.size
  }

  expect board.member_count() == count
  columns.join("; ")
}

pub fn todo_and_done() -> Board {
  var board = board_of("todo: a b c; done: d")
  board.set_limits("done", Limits { max: 1 })
  board
}

pub fn three_columns() -> Board {
  var board = board_of("todo: a b c; done: f d e; later: g")
  board.set_limits("done", Limits { max: 3 })
  board
}

// Returns the words of a call's refusal, or none if it's accepted.
pub fn words_of<R, E: Shown>(call: fn() -> R fails E) -> Text? {
  _ = call() catch refusal { return "{refusal}" }
  none
}

// Makes a step by the ordinary call with its name, and not as a revision.
pub fn apply(edit files: Roster<Int, Int>, step: Step<Int, Int>) {
  match step {
    :add_group(key, limits, members) => files.add_group(key, limits, members)
    :set_limits(key, limits) => files.set_limits(key, limits)
    :add(member, to, spot) => files.add(member, to, spot)
    :remove(member) => files.remove(member)
    :move(member, to, spot) => files.move(member, to, spot)
    :swap(a, b) => files.swap(a, b)
    :transfer(batch) => files.transfer(batch)
    :move_all(members, to, spot) => files.move_all(members, to, spot)
    :split(key, spot, into, limits) => files.split(key, spot, into, limits)
    :merge(key, into, spot) => files.merge(key, into, spot)
    :remove_group(key, removal) => files.remove_group(key, removal)
    :clear_group(key) => files.clear_group(key)
  }
}

// However a million members or groups have left a roster, 200 copies of what's left have to take
// under 20 MB.
import roster { Roster }
import tasks

type Board = Roster<Text, Text>

const size = 1_000_000

fn full_board() -> Board {
  var board = Board.new()
  board.add_group("todo", members: List.filled_by(size, n => "card {n}"))
  board
}

// Keeps 200 copies, as for undo, and adds a member to the group after each.
fn check_copies(title: Str, board: Board, group: Text) {
  copies = tasks.isolated(limits: tasks.Limits { memory: 20_000_000 }, () => {
    var current = copy board, copies = List<Board>()
    for n in 0..200 {
      copies.push(current)
      current.add("new {n}", group)
    }

    copies
  }) catch tasks.StopReport(_) {
    panic("after {title}, the copies take too much memory")
  }

  if copies.size != 200 or copies[199].member_count() != 199 { panic("a copy has the wrong size") }
  if not copies.all(each => each.groups() == [group]) { panic("a copy has the wrong groups") }
}

fn main() {
  var board = full_board()
  board.clear_group("todo")
  check_copies("clearing", board, "todo")

  board = full_board()
  board.revise([:clear_group("todo")])
  check_copies("a revision", board, "todo")

  board = full_board()
  board.remove_group("todo", :hand_back)
  board.add_group("next")
  check_copies("handing back", board, "next")

  board = Board.new()
  board.add_group("todo")
  for n in 0..size { board.add_group("group {n}") }
  for n in 0..size { board.remove_group("group {n}") }
  check_copies("removing groups", board, "todo")
}

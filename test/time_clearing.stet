// Clearing a group of a million members with Text keys has to take under ten seconds, whether it's
// done alone or as a step.
import roster { Limits, OwnerChange, Roster }
import ./support/timing { report_time }

type Board = Roster<Text, Text>
type Entry = OwnerChange<Text, Text>

fn board_with_archive(cards: [Text]) -> Board {
  var board = Board.new()
  board.add_group("todo", members: ["a", "b", "c"])
  board.add_group("done", Limits { max: 3 }, ["f", "d", "e"])
  board.add_group("later", members: ["g"])
  board.add_group("archive", members: cards)
  board
}

fn check_cleared(board: Board) {
  if board.members("archive") != [] { panic("the group should be there, and empty") }
  if board.group_count() != 4 or board.member_count() != 7 { panic("the counts are wrong") }
}

fn main() {
  cards = List.filled_by(1_000_000, n => "card {n}")

  var board = board_with_archive(cards)
  var start = Clock.monotonic()
  handed_back = board.clear_group("archive")
  report_time("Clearing a million members", start)
  check_cleared(board)
  if handed_back != cards { panic("they weren't all handed back in order") }

  board = board_with_archive(cards)
  start = Clock.monotonic()
  report = board.revise([:clear_group("archive")])
  report_time("Clearing them in a revision", start)
  check_cleared(board)
  if report != cards.map(member => Entry { member, from: "archive", to: none }) {
    panic("the report doesn't list them all in order")
  }
}

// A program that uses the package: a kanban board that allows two cards in progress.
import roster { Limits, Roster, Step, Transfer }

type Board = Roster<Text, Text>

fn show(board: Board, title: Str) {
  Console.print(title)
  for column in board.groups() {
    cards = board.members(column) else panic("a listed group exists")
    Console.print("  {column.pad_end(7)} [{cards.join(", ")}]")
  }
}

fn main() {
  var board = Board.new()
  board.add_group("todo", members: ["login", "search", "export", "themes"])
  board.add_group("doing", Limits { max: 2 })
  board.add_group("done", members: ["setup"])
  board.add("crash", to: "todo", spot: :first)
  show(board, "A new board")

  board.move_all(["login", "crash"], to: "doing")
  show(board, "Two cards start, in the order that they had")

  board.move("search", to: "doing") catch refusal { Console.print("Refused: {refusal}") }

  // In a batch, only the end counts, so there's room for one card if another leaves.
  board.transfer([
    Transfer { member: "search", to: "doing" },
    Transfer { member: "crash", to: "done" },
  ])
  show(board, "One starts as another finishes")

  board.swap("export", "themes")
  board.split("todo", :after("themes"), into: "someday")
  show(board, "The backlog is reordered and split")

  board.remove_group("someday", :send_to("todo"))
  shipped = board.remove_group("done", :hand_back)
  show(board, "Shipped {shipped.join(" and ")}")
  Console.print("export is in {board.owner("export") else "no column"}")

  // A revision makes changes of any kind as one, and its limits only apply at the end.
  var steps: List<Step<Text, Text>> = [
    :add("outage", "doing", :first),
    :add_group("review", Limits { min: 1 }, []),
  ]
  _ = board.try_revision(steps) catch refusal { Console.print("Not yet: {refusal}") }

  steps.push(:move("login", "review", :last))
  for change in board.revise(steps) {
    Console.print("{change.member}: {change.from else "new"} -> {change.to else "gone"}")
  }

  show(board, "An urgent card starts as another goes to review")
}

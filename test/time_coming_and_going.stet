// Freeing room mustn't slow down a member or a group that comes and goes beside a million members.
// Each part has to take under ten seconds.
import roster { Roster }
import ./support/timing { report_time }

fn main() {
  var board = Roster<Text, Text>.new()
  board.add_group("todo", members: List.filled_by(1_000_000, n => "card {n}"))
  board.add_group("doing")
  var start = Clock.monotonic()
  for _ in 0..200_000 {
    board.add("visitor", "doing")
    board.remove("visitor")
  }

  report_time("Adding and removing a member 200,000 times", start)

  start = Clock.monotonic()
  for _ in 0..200_000 {
    board.add_group("spare")
    board.remove_group("spare")
  }

  report_time("Making and removing a group 200,000 times", start)
}

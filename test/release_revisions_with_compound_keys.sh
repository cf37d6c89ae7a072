#!/bin/sh
# Releases two programs that make revisions, whose keys are variants, records, optionals and pairs.
set -eu
. test/support/importer/project.sh

expect_releases "A revision of cards in columns" 'import local/roster { Roster }

type Column = todo | doing | done
data Card { project: Text, number: u32 }

fn main() {
  var board = Roster<Column, Card>.new()
  card = Card { project: "p", number: 1 }
  board.add_group(:todo, members: [card])
  for change in board.revise([:remove(card)]) {
    from = change.from?.name else "none"
    to = change.to?.name else "none"
    Console.print("{change.member.project} {change.member.number} from {from} to {to}")
  }

  Console.print("{board.member_count()} left")
}' 'p 1 from todo to none
0 left'

expect_releases "A revision of pairs in optional groups" 'import local/roster { Limits, Roster, Transfer }

fn main() {
  var board = Roster<Text?, (Int, u8)>.new()
  board.add_group(none, members: [(1, 2), (3, 4)])
  board.add_group("done")
  board.revise([:move((1, 2), "done", :last)])
  Console.print("{board.members("done") else []} {board.members(none) else []}")

  _ = board.try_revision([:remove((1, 2))])
  board.set_limits("done", Limits { max: 9 })
  board.add((5, 6), "done")
  board.move((3, 4), "done")
  board.move_all([(1, 2), (3, 4)], none)
  board.transfer([Transfer { member: (1, 2), to: "done" }])
  board.swap((1, 2), (3, 4))
  board.split("done", :at(1), "later")
  board.merge("later", none)
  board.remove((5, 6))
  _ = (board.owner((1, 2)), board.position((1, 2)), board.limits(none), board.groups())
  board.remove_group("done")
  Console.print("{board.clear_group(none)} {board.member_count()} {board.group_count()}")
}' '[(1, 2)] [(3, 4)]
[(1, 2), (3, 4)] 0 1'

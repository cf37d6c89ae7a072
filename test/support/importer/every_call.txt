// A program that makes every call, with any keys. The scripts add a main that chooses those.
import local/roster { Limits, Roster, Transfer }

fn make_every_call<G: Key + Copy + Owned, M: Key + Copy + Owned>(x: G, y: G, a: M, b: M) {
  var board = Roster<G, M>.new()
  board.add_group(x, members: [a])
  board.add(b, x)
  board.swap(a, b)
  board.split(x, :after(b), y)
  board.set_limits(y, Limits { max: 2 })
  board.move(b, y)
  board.move_all([a, b], x)
  board.transfer([Transfer { member: b, to: y }])
  tried = board.try_revision([:move(a, y, :last)])
  made = board.revise([:move(a, y, :last)])
  board.merge(y, x)

  var facts: List<Bool> = [
    tried == made and made.size == 1,
    board.owner(a) == x and board.position(a) == 1,
    board.members(x) == [b, a] and board.groups() == [x],
    board.limits(x) is some(limits) and limits.allows(3),
  ]
  facts.push(board.remove(a) == x)
  facts.push(board.clear_group(x) == [b])
  board.remove_group(x)
  facts.push(board.member_count() == 0 and board.group_count() == 0)
  Console.print(if facts.all(fact => fact) { "ok" } else { "{facts}" })
}

type Column = todo | doing | done
data Card { project: Text, number: u32 }
type Tree = leaf | branch(List<Tree>)

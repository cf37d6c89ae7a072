# roster
A collection of ordered groups in which each member belongs to exactly one, as cards do to columns, players to teams and files to batches. Groups can have size limits, and a change either happens in full or is refused.

Add it to your project with `stet add PATH/TO/THIS/FOLDER local/roster`.

```stet
import local/roster { Limits, Roster, Transfer }

fn main() {
  var teams = Roster<Text, Text>.new()  // The types of a group's key and a member's.
  teams.add_group("red", Limits { max: 2 }, ["ann", "bob"])
  teams.add_group("blue", Limits { min: 1, max: 2 }, ["cat"])
  teams.add("dan", to: "blue", spot: :first)

  // This prints "blue would hold 3, and its maximum is 2".
  teams.move("ann", to: "blue") catch refusal { Console.print("{refusal}") }

  // Both teams are full, but in a batch only the end counts.
  teams.transfer([
    Transfer { member: "ann", to: "blue", spot: :after("dan") },
    Transfer { member: "cat", to: "red" },
  ])

  Console.print(teams.owner("ann") else "no team")  // blue
  if teams.members("blue") is some(players) { Console.print(players.join(", ")) }  // dan, ann
}
```

A key can be anything that a Map's can, if it owns its data and can be copied. demo/main.stet is a longer example, a kanban board.

## Releasing
`stet release` builds a program that imports this package, whichever calls it makes and whichever keys it uses. The program can say `must only panic explicitly`. The stricter `must not panic` isn't supported, since it covers the package's code too, and rejects the guards there.

A release doesn't prove the package's claims again, unless your own code rests on them. That's so if you write a claim about a roster, or, under the `must` line, a guard such as `groups[at]` with `at` below `group_count()`. The release then proves them for your keys, which takes a minute or two. It can't do that for a revision whose keys are of a recursive type, such as a tree. To avoid those proofs, check the value yourself, as in `groups.get(at) else panic("it's listed")`.

## Calls
| Lookup | What it returns |
|-|-|
| `owner(member)`, `position(member)` | The member's group, and its index there |
| `members(group)`, `limits(group)` | The group's members in order, and its limits |
| `groups()` | The groups' keys, oldest first |
| `member_count()`, `group_count()` | How many there are |

A lookup of an unknown key returns none. `members` and `owner` return borrows, so `copy` one if you need it during or after a change. A change that can't be made fails with a `Refusal` (or a revision, with a `RevisionRefusal`), whose case says why, as in `:too_many(group, size, max)`. A refusal prints in words that you can show to your users, such as `todo has no spot at index 7`. If a change has several faults, its refusal may name any one of them.

| Change | What it does |
|-|-|
| `add_group(group, limits, members)` | Makes a group. By default it's empty and has no limits. |
| `set_limits(group, limits)` | Changes its limits, which have to allow its present size. |
| `add(member, to, spot)` | Places a new member. |
| `remove(member)` | Removes a member, and returns its group's key. |
| `move(member, to, spot)` | Moves a member to another group, or within its own. |
| `move_all(members, to, spot)` | Moves several to one spot, as a batch. The group and the spot have to exist even if there's nobody to move. |
| `transfer(batch)` | Makes all of a list of moves at once, or none of them. |
| `swap(a, b)` | Has two members trade places. |
| `split(group, spot, into, limits)` | Sends the members behind the spot to a new group. |
| `merge(group, into, spot)` | Moves all of a group's members, and removes the group. |
| `remove_group(group, removal)` | Removes a group. If it has members, `:refuse` (the default) fails, `:hand_back` removes and returns them, and `:send_to(fallback)` puts them at the end of that group. |
| `clear_group(group)` | Removes all of a group's members, and returns them in order. The group stays, with its limits and its place among the groups. If it has a minimum above 0, this fails with `too_few`. |
| `revise(steps)` | Makes a list of those changes as one, and reports whose group has changed. See Revisions. |

## Spots and order
A spot is `:first`, `:last`, `:before(member)`, `:after(member)` or `:at(n)`. It's `:last` if you leave it out. `:at(n)` is behind n of the members that aren't moving, so a single member ends up at index n. A spot that the group doesn't have is refused with `no_such_spot`. If nobody is moving, `:at(n)` exists for n from 0 to the group's size.

The transfers in a batch happen at once, and their order in the list doesn't change where anyone ends up.
- Members that go to the same spot keep the order that they had. If they come from several groups, those from an older group go first.
- A spot beside a member that's moving means the place that it leaves.

## Revisions
A revision makes several changes of any kind as one. It happens in full or not at all, and limits only apply to how the groups end.

```stet
import local/roster { Limits, Roster, Step }

fn main() {
  var teams = Roster<Text, Text>.new()
  teams.add_group("red", Limits { min: 3, max: 3 }, ["ann", "bob", "cat"])

  // This prints "red would hold 4, and its maximum is 3".
  var steps: List<Step<Text, Text>> = [:add("zed", "red", :after("bob"))]
  _ = teams.try_revision(steps) catch refusal { Console.print("{refusal}") }

  // This prints "bob (red, none)" and "zed (none, red)".
  steps.push(:remove("bob"))
  for change in teams.revise(steps) {
    Console.print("{change.member} ({change.from else "none"}, {change.to else "none"})")
  }
}
```

A `Step` has a case for each of the twelve other changes, with the same name and arguments. A case has no defaults, so write out `:last`, `Limits {}`, `[]` or `:refuse`. Steps happen in order, each on the roster as the earlier ones left it, and each does what that change does alone. No limit is checked until the last is done. Then every group that's left has to be within the limits that it has at the end. So a revision can clear a group that has a minimum, and then refill it.

`revise` returns an `OwnerChange { member, from, to }` for each member whose group's key at the end differs from the one at the start. A newcomer has no `from`, and one who left has no `to`. Those who were members at the start come first, in the order that they had, and newcomers follow in the order that they end in. In both, older groups go first.

`try_revision(steps)` gives the same report or refusal, and only reads the roster. Both fail with a `RevisionRefusal`.

| Case | What it says | How it prints |
|-|-|-|
| `:bad_step(number, refusal)` | The first step that can't be made, counting from 1, and a `Refusal` that's true of the roster as the earlier steps left it | `step 2: there's no group x` |
| `:bad_sizes(refusals)` | Every step can be made, but groups would end outside their limits. Each has one `:too_many` or `:too_few`, oldest first | Their usual words, joined by `; ` |

## Speed
`owner`, `members`, `limits` and adding at `:last` take constant time (amortized for adding). `groups` sorts the keys. The other calls take time in proportion to the groups that they touch, and a batch also sorts those. So to move many members of a large group, use one batch. With Text keys, one that moves a million members takes about a second. To cut a large group into many, work back from its end, since each split moves everyone behind the spot.

If a batch takes nobody out of a group, and only sends members to its `:last` spot, it spends no time on those who are already there, on average. That goes for both `transfer` and `move_all`. So archiving 20,000 groups of ten, with a batch for each, takes well under a second.

A revision, whether it's made, tried or refused, copies each group that it touches once, makes its steps on the copies, and sorts those groups for its answer. It spends no time on the others. Touching a group of a million Text keys takes about a quarter of a second, so one revision of many steps is quicker than many revisions.

Each step still costs what that change does alone, so 100,000 `:remove` steps in a group of a million take minutes. To remove many members, `move_all` them to a spare group, and remove that with `:hand_back`. As one revision, that takes about a second.

## Memory
The memory of a roster, and of a copy, is in proportion to the members and groups that it holds now, however the others left. So copies that you keep for undo are small if the roster is.

Now and then, a change that removes members or groups takes time to free their room, and that can visit the whole roster. It averages out to a constant for each member or group that has left, and it's the one exception to the times above.

## What's proved
### Always
- Every member appears exactly once, in the group that `owner` names, at the index that `position` gives.
- Every group is within its limits.
- `groups()` lists each group once. A new group goes last, even under an old key, and no change reorders the others. `group_count()` is the size of that list, and `member_count()` is the total of what those groups hold.
- A member only leaves the roster if it's given to `remove`, or if its group is cleared or is removed with `:hand_back`. That goes for a revision's steps too.
- A change that's refused changes nothing.
- A refusal is true. If it says that a key or a spot is missing, taken or repeated, the call gave that key or spot, and it really is so. If it gives a size, the group would have had that size, which breaks the limit that it quotes.
- If you leave an argument out, a spot is `:last`, a new group has no limits, `add_group` makes an empty one, and `remove_group` refuses one that has members.
- Every call ends, and none panics until a roster has made about 2^63 groups.

### Of a single change
- It's accepted exactly when the groups, members and spots that it needs exist, its new keys are free and listed once, and every group would be within its limits. But a group can't be merged into itself or be its own fallback, and `:refuse` only removes an empty one.
- It puts members at just the places described above, and leaves the other groups alone.
- `clear_group` hands back exactly those who left, in the order that they had, and their keys are free again. The group stays, empty, with the same limits and place. So one with a minimum above 0 is refused.

### Of a batch, by `transfer` or `move_all`
- It's accepted exactly when its members, groups and spots exist, no member is listed twice, and every group would end within its limits.
- Each member that it moves ends in the group and at the spot that it was sent to, and no other member changes group. No group is made or removed, and no limit changes.
- Members that go to the same spot keep their relative order, with those from an older group first. Those that stay keep theirs.
- Different spots can name the same gap, as `:first` and `:at(0)` do. The spots then decide who goes first, in the order that NOTES.md gives.
- An empty `transfer` is always accepted.
- `move_all` of no members changes nothing. It's accepted exactly when its group and spot exist, even if the group is full. A missing group is refused with `no_such_group`, whatever the spot is.

### Of a revision
- It happens in full or not at all. It's accepted exactly when its steps can be made in order with limits ignored, and every group then ends within its limits.
- It leaves the groups, their order and their members just as the ordinary calls would, with limits ignored. Each group has the limits that a step last gave it, or else its old ones.
- If a step can't be made, the refusal names the first such step, with a reason that's true at that point and isn't about limits. Otherwise a refusal lists just the groups that would end outside their limits, once each and oldest first.
- Its report lists exactly those whose group has a different key afterward, including newcomers and those who left. Each is listed once, with its old and new group, in the order described above.
- Trying it gives the same report or refusal as making it.

### Where the proofs stop
- They're checked for keys that are Text. The code is the same for other keys, and the tests use Ints, a variant and a record too.
- A roster counts the groups that it has ever made, and would panic if that count overflowed, at about 2^63. `stet add` reports that among some thirty unproved guards, because it doesn't use the claims, which rule out the others.
- They don't cover running out of memory, and they assume that Stet's own library does what it claims.
- If a change has several faults, they don't say which one its refusal names. In a batch, that can depend on the order of the list.

### What's only tested
- The words in which a refusal prints.
- That an importing program can be released. Scripts release the examples above, and a program that makes every call with twelve kinds of key, both with and without `must only panic explicitly`. One in slow/ does so with guards that rest on the claims.
- Memory. Tests compare a copy's with that of a fresh roster, after members and groups have left in each way. A script allows 20 MB for 200 copies after a million have left.
- Speed. Tests on 200,000 members would run out of time if a batch took quadratic time, if a constant-time call visited its group, if a batch visited a group that it only adds to the end of, or if a change or a revision visited groups that it doesn't touch. A script moves a million members, and checks where they end but not how long that takes. Another allows ten seconds for 10,000 small revisions beside 100,000 other groups, and ten for one revision of 200,000 steps. A third allows ten for clearing a million members, alone or as a step. Others allow ten for archiving 20,000 batches, and ten for a member or a group to come and go 200,000 times beside a million members.

The tests also compare random changes and revisions, and their answers, with a plain model that shares no logic with the package or its claims.

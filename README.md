# roster
roster is a Stet package for keeping members in ordered groups, where each member belongs to exactly one. Use it for cards in columns, players in teams or files in batches. You can ask who owns a member and what a group holds, and you can move members one at a time or many at once.

A group can have a minimum and a maximum size. Every change either happens in full, or is refused and changes nothing.

## A first program
Make a project, and add the package to it. Write the path of this folder in place of `PATH/TO/ROSTER`.

```sh
stet new teams tool empty
cd teams
stet add PATH/TO/ROSTER local/roster
```

Replace src/main.stet with this program, in which two full teams trade players.

```stet
import local/roster { Limits, Roster, Transfer }

fn main() {
  var teams = Roster<Text, Text>.new()  // The types of a group's key and a member's.
  teams.add_group("red", Limits { max: 2 }, ["ann", "bob"])
  teams.add_group("blue", Limits { min: 1, max: 2 }, ["cat"])
  teams.add("dan", to: "blue", spot: :first)

  // Blue is full, so this is refused.
  teams.move("ann", to: "blue") catch refusal { Console.print("{refusal}") }

  // In a batch only the end counts, so there's room for ann if cat leaves.
  teams.transfer([
    Transfer { member: "ann", to: "blue", spot: :after("dan") },
    Transfer { member: "cat", to: "red" },
  ])

  Console.print(teams.owner("ann") else "no team")
  if teams.members("blue") is some(players) { Console.print(players.join(", ")) }
}
```

Run it with `stet run`, and it prints these lines.

```text
blue would hold 3, and its maximum is 2
blue
dan, ann
```

Groups and members are just keys, and you keep whatever they stand for. A key can be anything that a Map's can, if it owns its data and can be copied. demo/main.stet is a longer example, a kanban board.

## Looking things up
| Lookup | What it returns |
|-|-|
| `owner(member)`, `position(member)` | The member's group, and its index there |
| `members(group)`, `limits(group)` | The group's members in order, and its limits |
| `groups()` | The groups' keys, oldest first |
| `member_count()`, `group_count()` | How many there are |

A lookup of an unknown key returns none. `members` and `owner` return borrows, so `copy` one if you need it during or after a change. A new group is always the newest, even if a split made it or it has an old group's key.

## Making changes
| Change | What it does |
|-|-|
| `add_group(group, limits, members)` | Makes a group. By default it's empty and has no limits, and one with a minimum has to start with enough members. |
| `set_limits(group, limits)` | Changes its limits, which have to allow its present size. |
| `add(member, to, spot)` | Places a new member. |
| `remove(member)` | Removes a member, and returns its group's key. |
| `move(member, to, spot)` | Moves a member to another group, or within its own. |
| `move_all(members, to, spot)` | Moves several to one spot, as a batch. |
| `transfer(batch)` | Makes a list of moves at once, as a batch. |
| `swap(a, b)` | Has two members trade places. |
| `split(group, spot, into, limits)` | Sends the members behind the spot to a new group, which by default has no limits. |
| `merge(group, into, spot)` | Moves all of a group's members to another, and removes the group. |
| `remove_group(group, removal)` | Removes a group. If it has members, `:refuse` (the default) fails, `:hand_back` removes and returns them, and `:send_to(fallback)` puts them at the end of another group. |
| `clear_group(group)` | Removes all of a group's members, and returns them in order. The group stays, with its limits and its place among the groups, so one with a minimum above 0 is refused with `too_few`. |
| `revise(steps)` | Makes a list of those changes as one, and reports whose group has changed. |

A change is accepted exactly when the groups, members and spots that it needs exist, its new keys are free, nobody is listed twice, and every group would end within its limits. But a group can't be merged into itself or be its own fallback, and `:refuse` only removes an empty one. A key is free again once its member or group has left.

A change that can't be made fails with a `Refusal`, whose case says why, as in `:too_many(group, size, max)`. It prints in words that you can show to your users, such as `todo has no spot at index 7`. If a change has several faults, its refusal may name any one of them, and in a batch that can depend on the order of the list.

### Spots
A spot is `:first`, `:last`, `:before(member)`, `:after(member)` or `:at(n)`. Where you can leave it out, it's `:last`. `:at(n)` is behind n of the members that aren't moving, so a single member ends up at index n. If nobody is moving, it exists for n from 0 to the group's size. A spot that the group doesn't have is refused with `no_such_spot`.

### Batches
The moves in a batch happen at once, and their order in the list doesn't change where anyone ends up.
- Members that go to the same spot keep the order that they had. If they come from several groups, those from an older group go first. Members that stay keep their order too.
- A spot beside a member that's moving means the place that it leaves.
- Different spots can name the same gap, as `:first` and `:at(0)` do. Their members land in this order: `:first` or `:after` the member ahead, then `:at`, then `:before` the member behind or `:last`. A member that leaves still separates the spots on its two sides, and `:at` comes behind those.

An empty `transfer` is always accepted. `move_all` of no members changes nothing, even in a full group, but its group and its spot have to exist. If the group doesn't, it's refused with `no_such_group`, whatever the spot is.

### Revisions
A revision makes several changes of any kind as one. In this program, a team of exactly three replaces a player.

```stet
import local/roster { Limits, Roster, Step }

fn main() {
  var teams = Roster<Text, Text>.new()
  teams.add_group("red", Limits { min: 3, max: 3 }, ["ann", "bob", "cat"])

  var steps: List<Step<Text, Text>> = [:add("zed", "red", :after("bob"))]
  _ = teams.try_revision(steps) catch refusal { Console.print("{refusal}") }

  steps.push(:remove("bob"))
  for change in teams.revise(steps) {
    Console.print("{change.member} ({change.from else "none"}, {change.to else "none"})")
  }
}
```

It prints these lines.

```text
red would hold 4, and its maximum is 3
bob (red, none)
zed (none, red)
```

A `Step` has a case for each of the twelve other changes, with the same name and arguments. A case has no defaults, so write out `:last`, `Limits {}`, `[]` or `:refuse`. Steps happen in order, each on the roster as the earlier ones left it, and each does what that change does alone. No limit is checked until the last is done. Then every group that's left has to be within the limits that a step last gave it, or else its old ones. So a revision can fill a new group that has a minimum, or clear an old one and refill it.

`revise` returns one `OwnerChange { member, from, to }` for each member whose group's key at the end differs from the one at the start. A newcomer has no `from`, and one who left has no `to`. Those who were members at the start come first, in the order that they had, and newcomers follow in the order that they end in. In both, older groups go first.

`try_revision(steps)` gives the same report or refusal, and only reads the roster. Both fail with a `RevisionRefusal`.

| Case | What it says | How it prints |
|-|-|-|
| `:bad_step(number, refusal)` | The first step that can't be made, counting from 1, and a `Refusal` that's true of the roster as the earlier steps left it, and isn't about limits | `step 2: there's no group x` |
| `:bad_sizes(refusals)` | Every step can be made, but groups would end outside their limits. Each has one `:too_many` or `:too_few`, oldest first | Their usual words, joined by `; ` |

## Speed and memory
`owner`, `members`, `limits` and adding at `:last` take constant time (amortized for adding). `groups` sorts the keys. The other calls take time in proportion to the groups that they touch, and a batch also sorts those. So to move many members of a large group, use one batch. With Text keys, one that moves a million members takes about a second. To cut a large group into many, work back from its end, since each split moves everyone behind the spot.

If a batch takes nobody out of a group, and only sends members to its `:last` spot, it spends no time on those who are already there, on average. That goes for both `transfer` and `move_all`. So archiving 20,000 groups of ten, with a batch for each, takes well under a second.

A revision, whether it's made, tried or refused, copies each group that it touches once, makes its steps on the copies, and sorts those groups for its answer. It spends no time on the others. Touching a group of a million Text keys takes about a quarter of a second, so one revision of many steps is quicker than many revisions.

Each step still costs what that change does alone, so 100,000 `:remove` steps in a group of a million take minutes. To remove many members, `move_all` them to a spare group, and remove that with `:hand_back`. As one revision, that takes about a second.

The memory of a roster, and of a copy, is in proportion to the members and groups that it holds now, however the others left. So copies that you keep for undo are small if the roster is. Now and then, a change that removes members or groups takes time to free their room, and that can visit the whole roster. It averages out to a constant for each member or group that has left, and it's the one exception to the times above.

## Releasing your program
`stet release` builds a program that imports this package, with any of its calls and any allowed keys. The program can say `must only panic explicitly`. The stricter `must not panic` isn't supported, since it covers the package's code too, and rejects the guards there.

A release doesn't prove the package's claims again, unless your own code rests on them. That's so if you write a claim about a roster, or, under the `must` line, a guard such as `groups[at]` with `at` below `group_count()`. The release then proves them for your keys, which takes a minute or two.

There's one exception. Those proofs may fail if your program makes or tries a revision with keys of a recursive type, such as a tree, and it then isn't released. To avoid them, check the value yourself, as in `groups.get(at) else panic("it's listed")`.

## What's proved
Stet proves the following of every roster with Text keys, and of every call on it.

- Every member appears exactly once, in the group that `owner` names and at the index that `position` gives. `groups()` lists each group once, oldest first, and the two counts match what the groups hold.
- Every group is within its limits.
- Nobody is lost. A member only leaves if it's removed, or if its group is cleared or is removed with `:hand_back`. Those who are handed back are exactly those who left, in the order that they had.
- A change, a batch or a revision is accepted exactly when this page says that it is. One that's refused changes nothing.
- A refusal is true. A key or a spot that it calls missing, taken or repeated is one that the call gave, and really is so. A size that it gives is one that the group would have had, and breaks the limit that it quotes.
- An accepted change or batch puts members just where this page says, and leaves the other groups and their limits alone. An argument that you leave out has the default given here.
- A revision leaves the groups and their members as the ordinary calls would with limits ignored, and each group ends with the limits described above. Its report or its refusal lists just what this page says, in that order, and trying it gives the same answer.
- Every call ends, and none panics until a roster has made about 2^63 groups, when its count of them would overflow. `stet add` reports some thirty unproved guards because it doesn't use the claims, which rule out all but that one.

The proofs don't cover running out of memory, and they assume that Stet's own library does what it claims.

## What's only tested
- **Other kinds of key** run the same code. The tests use Ints, a variant and a record, and an importing program makes every call with twelve kinds.
- **The words of a refusal** are compared with examples.
- **Releasing** is tried on that importing program and on this page's examples, with and without `must only panic explicitly`. It's also tried with guards that rest on the claims.
- **Speed** is tested against generous time limits, on rosters of 200,000 to a million members. Those would catch a batch that took quadratic time, or a call that visited members or groups that it has no need to. The times that this page quotes are only measurements.
- **Memory** is compared with a fresh roster's, after members and groups have left in each way. After a million have left, 200 copies have to fit in 20 MB.

The tests also compare random changes and revisions, and their answers, with a plain model that shares no logic with the package or its claims.

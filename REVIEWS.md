# Reviews

## 2027-01-07, of commit dbe418c
Two bugs were found. Each stops a program that imports the package from being released. No call gave a wrong answer.

### Bugs
**1. A program that imports the package can't be released, even README.md's own examples.**
- **Input.** Run `stet new app tool`, and in app, `stet add PATH/TO/THIS/FOLDER local/roster`. Put README.md's first example in src/main.stet, delete the starter's src/main.tests, and run `stet release`.
- **Right answer.** It's released. SPEC.md asks for "a package that other programs import", README.md says to add it this way, and `stet release` is how a program ships.
- **What it did.** It printed `FAILED: 19 errors. Nothing was built.` All are in the package, such as:

  ```
  deps/local.roster/roster.stet:213:3: error: unproved: This call may not satisfy a `require` clause, and `must only panic explicitly` covers it. This is in package `local/roster`. Its author needs to fix it.
  ```

  README.md's second example gives 32 errors, and so does the demo as an importer.
- **Which calls.** With Text keys, one call of any of these is enough: `add`, `remove`, `move`, `move_all`, `transfer`, `split`, `merge`, `remove_group`, `revise` and `try_revision`. `add_group`, `set_limits`, `swap`, `clear_group` and the lookups are released.
- **When.** The importer needs no `must` line of its own, and fails the same way with `must only panic explicitly`, which README.md says it can use. It also fails with Int keys, with an empty cache, after `stet prove deps`, and with the archive that `stet publish` writes.
- **What doesn't show it.** The importer passes `stet check`, `stet build` and `stet prove --thorough`. In the package's own folder, `stet release` and `stet release demo/main.stet` pass too.

**2. With some allowed keys, a revision stops the release in another way.**
- **Input.** The same steps, with this as src/main.stet:

  ```stet
  import local/roster { Roster }

  type Column = todo | doing | done
  data Card { project: Text, number: u32 }

  fn main() {
    var board = Roster<Column, Card>.new()
    card = Card { project: "p", number: 1 }
    board.add_group(:todo, members: [card])
    board.revise([:remove(card)])
  }
  ```
- **Right answer.** It's released. README.md says that "a key can be anything that a Map's can". It warns that the proofs are checked for Text keys, but not that others can't be shipped.
- **What it did.** After 80 s, it printed `release: FAILED: the claim at deps/local.roster/roster.stet:138 isn't proved`, for `Roster.groups<Column, Card>`. With `Roster<Text?, Text>`, the claim at revisions.stet:417 fails too. With `Roster<Text?, (Int, u8)>`, so do those at revisions.stet:260 and 264.
- **When.** These failures come in place of bug 1's errors, so try them again once that's fixed. A revision on `Roster<Column, Text>`, `Roster<Text, Int>` or `Roster<Int, Int>` only shows bug 1.

### For the owner to decide
These do what README.md says, but could hurt a user. The last review's two questions are still open.

1. **Should a small batch to the end of a large group be quick?** Moving 20,000 groups of ten to the end of one archive, by a `move_all` for each, took **94 s**. Moving the same 200,000 members one at a time, by `move`, took 0.2 s. README.md says that a batch sorts the groups that it touches, but a user who needs each ten to move together or not at all would choose the batch.
2. **Should a copy of a roster keep the lookup table's spare room?** After a million members were cleared, 200 copies kept for undo took **1.7 GB**, though none held more than about 200 members. README.md says that the tables keep their room, but not that each copy pays for it again.

### What I tried
- **As an importer.** Besides the releases above, I gave changes the roster's own lookups as arguments, as in `remove_group(board.owner(card) else …)`. Each was right, or didn't compile without a `copy`.
- **Keys.** 20,000 random calls, revisions and undos ran with each of 23 sets of keys, and gave the same answers and lookups as with plain Ints. The keys included `()`, Bools, Chars, huge integers, Decimals, times, UUIDs, arrays, nested lists, Box, Frozen, a recursive variant and `__proto__`.
- **Other targets.** Those runs gave the same answers when built for JavaScript and for WebAssembly. Merging, splitting, moving, clearing and revising 200,000 members worked on both.
- **Speed.** These stayed quick at 200,000: refused calls on a large, full group, groups that come and go, adding and removing at several sizes near a power of two, and keys that might hash badly (grids, long paths, lists of Bools). Asking for each member's `position` took 35 s, and 2,000 `:move_all` steps of 100 from one group took 14 s, both as README.md's Speed implies.

## 2027-01-06, of commit 4e0f798
No bug was found.

### For the owner to decide
These do what README.md, NOTES.md or a ticket says, but could hurt a user.

1. **Should there be a quick way to remove some of a large group?** A group holds `card 0` to `card 999999`. A revision of 100,000 `:remove` steps, one for every tenth card, took **8 minutes**. Three steps gave the same report in 1 second: make a spare group, `move_all` the cards there, and remove it with `:hand_back`. Moving all of a group of 200,000 by `:move` steps took 31 s. I didn't count this as a bug, since the ticket on revisions lets one cost what its steps would alone, and it does: removing every other one of 200,000 took about 24 s either way. But no call removes a list of members, and README.md's advice to "put many changes to a large group in one revision" leads a user to the slow way.
2. **Should a group with a minimum be clearable?** This is NOTES.md's open question. If red holds g and has a minimum of 1, clearing it prints `red would hold 0, and its minimum is 1`, alone or as a revision's only step. Nothing is lost, and a revision that refills red is accepted.

### What I tried
- **Answers.** 200,000 random calls and revisions, about 60% of them accepted, were compared with a separate model in Python. After each, I checked the answer, every lookup, and that trying a revision matched making it. They included spots that share a gap, spots beside a member that moves, repeated and reused keys, the largest and smallest Int as an index, and limits that no size meets. None differed.
- **Keys.** The same calls ran with Ints and Text, where the refusals' words were checked too, and with optionals, records, byte lists and odd text (empty, NUL, a newline, two spellings of é).
- **Size.** With a million members: clearing, clearing again and again, merging and splitting one member at a time, a batch built from a known shuffle, and Int keys that differ only in their high bits. None took quadratic time. `move_all` of a million took 2 s if they were listed in order and 4 s if shuffled, where README.md says about a second. Clearing also took twice its author's time on this machine.
- **Memory.** Filling 500 groups in turn with 20,000 members, and emptying each or leaving one member, in six ways, never took more than 17 MB. The lookup table does keep its room, as README.md says: about 55 MB after a million Text members were cleared.
- **As an importer.** README.md's two examples print what they say, and the demo runs. Every change passes `stet prove` under `must only panic explicitly`, with Text or Int keys. `swap`, `set_limits` and `clear_group` pass under `must not panic`.
- **What's called proved.** I read each sentence against its claims, and found none that says more than they do. In a scratch copy, the prover refused two planted slips that only show at a size of 77: `try_revision` refusing what `revise` accepts, and a cleared group going last.

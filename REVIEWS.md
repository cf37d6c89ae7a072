# Reviews

## 2027-01-06, of commit 4e0f798
No bug was found.

### For the owner to decide
These do what README.md, NOTES.md or a ticket says, but could hurt a user.

1. **Should there be a quick way to remove some of a large group?** A group holds `card 0` to `card 999999`. A revision of 100,000 `:remove` steps, one for every tenth card, took **8 minutes**. Three steps gave the same report in 1 second: make a spare group, `move_all` the cards there, and remove it with `:hand_back`. Moving all of a group of 200,000 by `:move` steps took 31 s. I didn't count this as a bug, since the ticket on revisions lets one cost what its steps would alone, and it does: removing every other one of 200,000 took about 24 s either way. But no call removes a list of members, and README.md's advice to "put many changes to a large group in one revision" leads a user to the slow way.
2. **Should a group with a minimum be clearable?** This is NOTES.md's open question. If red holds g and has a minimum of 1, clearing it prints `red would hold 0, and its minimum is 1`, alone or as a revision's only step. Nothing is lost, and a revision that refills red is accepted.

### What I tried
- **Answers.** 200,000 random calls and revisions, about 60% of them accepted, were compared with a separate model in Python. After each, I checked the answer, every lookup, and that trying a revision matched making it. They included spots that share a gap, spots beside a member that moves, repeated and reused keys, the largest and smallest Int as an index, and limits that no size meets. None differed.
- **Keys.** The same calls ran with Ints and Text, where the refusals' words were checked too, and with optionals, records, byte lists and odd text (empty, NUL, a newline, two spellings of é).
- **Size.** With a million members: clearing, clearing again and again, merging and splitting one member at a time, a batch built from a known shuffle, and Int keys that differ only in their high bits. None took quadratic time. `move_all` of a million took 2 s if they were listed in order and 4 s if shuffled, where README.md says about a second. Clearing also took twice its author's time on this machine.
- **Memory.** Filling 500 groups in turn with 20,000 members, and emptying each or leaving one member, in six ways, never took more than 17 MB. The lookup table does keep its room, as README.md says: about 55 MB after a million Text members were cleared.
- **As an importer.** README.md's two examples print what they say, and the demo runs. Every change passes `stet prove` under `must only panic explicitly`, with Text or Int keys. `swap`, `set_limits` and `clear_group` pass under `must not panic`.
- **What's called proved.** I read each sentence against its claims, and found none that says more than they do. In a scratch copy, the prover refused two planted slips that only show at a size of 77: `try_revision` refusing what `revise` accepts, and a cleared group going last.

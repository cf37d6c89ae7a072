# Notes

## Open questions
- Is this exception to rule 20 acceptable? An importer can have a claim of its own that rests on the package's claims, or such a guard under `must only panic explicitly`. Its release then proves those claims for its keys. If a key's type is recursive, as a tree is, and the program makes or tries a revision, that proof fails, and Stet reports a possible gap in itself. README.md says how to write the guard so that the program is released.

## Rules that must always hold
1. Every member appears exactly once, in the group that its own lookup names.
2. No group ever holds more members than its maximum, or fewer than its minimum. A revision is judged only by how the groups end, and nobody can see the roster between its steps.
3. A change that's refused changes nothing, even if most of its batch or its revision was fine.
4. A batch is judged by how the groups end, so full groups can trade members.
5. Members that move together keep their relative order, and so do those that stay.
6. No member is lost. One only leaves when it's removed, or is handed back as its group is cleared or removed.
7. A refusal is true of the call and the roster, since callers show it to their users. In a revision, that's the roster as the earlier steps left it.
8. A member lands at the spot that it asked for. Of those that go to the same spot, the ones from an older group go first.
9. `groups()` lists each group once, oldest first, and the two counts match what the groups hold.
10. Only `set_limits`, alone or as a step, changes a group's limits. A group that's made again under an old key is a new one, with its own.
11. No call panics, whatever it's given, until a roster has made about 2^63 groups.
12. The memory of a roster, of a copy and of each group is in proportion to what it holds now, however the others left. Freeing room may take time now and then, which averages out to a constant for each member or group that has left. That's the one exception to rules 17 and 19.
13. `move_all` is never accepted with a group or a spot that doesn't exist, however few members it's given.
14. A revision happens in full or not at all. It's accepted exactly when its steps can be made in order with limits ignored, and every group then ends within its limits.
15. A revision's report lists exactly those whose group differs afterward.
16. Trying a revision gives the answer that making it would, and changes nothing.
17. A revision spends no time on groups that it doesn't touch, whether it's made, tried or refused.
18. Those whom clearing a group hands back are exactly those who left, in the order that they had.
19. Clearing a group changes no other group, and spends no time on any. The group keeps its limits and its place among the groups.
20. A program that imports the package can be released, with any of its calls and any allowed keys, whether or not it says `must only panic explicitly`.
21. If a batch takes nobody out of a group, and only sends members to its `:last` spot, it spends no time on those who are already there, on average. That holds whatever it does to other groups, and if it's refused. It's judged, and places everyone, by the same rules as any other batch.

## Other rules that a user would notice
- Limits include a minimum. A group is within them from the moment it's made, so one with a minimum has to start with members, or be filled by the revision that makes it.
- A member carries no value. Groups and members are just keys, and callers keep what those stand for.
- A group with a minimum can't be cleared, except by a revision that ends within its limits.
- A group's minimum doesn't stop the whole group from being merged or removed.
- A group can't be merged into itself, or be its own fallback. A fallback has to exist even if there's nobody to send to it.
- A split may leave either half empty, if its limits allow that.
- A group that's made by a split, or made again under an old key, counts as the newest.
- Swapping a member with itself, or moving it beside itself, is accepted and changes nothing.
- If a batch names several spots in the same gap, their members land in this order: `:first` or `:after` the member ahead, then `:at`, then `:before` the member behind or `:last`. A member that leaves still separates the spots on its two sides, and `:at` comes behind those.
- The size in a batch's refusal is the one that the group would have at the end of the whole batch.
- A refusal gives a spot in words: `todo has no spot before q`, `after q` or `at index 7`, and `todo has no first spot` or `last spot`. The member prints as it does in the other refusals, with no quotes added.
- There's no refusal for the count of groups ever made.
- A revision touches the groups that its steps change or send members to, and those of the members that they move, swap or remove. It doesn't touch a group just because a new key is already taken there, or because a spot names one of its members.
- A step returns nothing of its own. Those whom a step removes or hands back are in the report, unless they come back to the same group.
- A step may set limits that no size could meet, if a later one replaces them or removes the group.

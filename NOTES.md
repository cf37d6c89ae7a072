# Notes

## Rules that must always hold
1. Every member appears exactly once, in the group that its own lookup names.
2. A change happens in full or not at all, and nobody ever sees a group outside its limits. A batch or a revision is judged only by how the groups end, so full groups can trade members. A revision is accepted exactly when its steps can be made in order with limits ignored, and every group then ends within its limits.
3. No member is lost. One only leaves when it's removed, or when its group is cleared or removed. Those who are then handed back are exactly those who left, in the order that they had.
4. A member lands at the spot that it asked for. Members that move together keep their relative order, with those from an older group first, and those that stay keep theirs.
5. A refusal is true of the call and the roster, since callers show it to their users. In a revision, that's the roster as the earlier steps left it.
6. `groups()` lists each group once, oldest first, and the two counts match what the groups hold.
7. Only `set_limits`, alone or as a step, changes a group's limits. A group that's made again under an old key is a new one, with its own.
8. Clearing a group changes no other group, and the group keeps its place among them.
9. `move_all` is never accepted with a group or a spot that doesn't exist, however few members it's given.
10. A revision's report lists exactly those whose group differs afterward. Trying a revision gives the report or the refusal that making it would, and changes nothing.
11. No call panics, whatever it's given, until a roster has made about 2^63 groups.
12. Clearing, and a revision that's made, tried or refused, spend no time on groups that they don't touch. If a batch takes nobody out of a group, and only sends members to its `:last` spot, it spends no time on those who are already there, on average. That holds whatever the batch does to other groups, and if it's refused, and it's judged and places everyone as any other batch does.
13. The memory of a roster, of a copy and of each group is in proportion to what it holds now, however the others left. Freeing room may take time now and then, which averages out to a constant for each member or group that has left. That's the one exception to rule 12.
14. A program that imports the package can be released, with any of its calls and any allowed keys, whether or not it says `must only panic explicitly`. There's one exception. A program that makes or tries a revision with keys of a recursive type need not be releasable if its own claims or guards rest on the package's.

## Other rules that a user would notice
- A group's minimum doesn't stop the whole group from being merged or removed.
- A fallback has to exist even if there's nobody to send to it.
- A split may leave either half empty, if its limits allow that.
- Swapping a member with itself, or moving it beside itself, is accepted and changes nothing.
- The size in a batch's refusal is the one that the group would have at the end of the whole batch.
- A refusal gives a spot in words: `todo has no spot before q`, `after q` or `at index 7`, and `todo has no first spot` or `last spot`. The member prints as it does in the other refusals, with no quotes added.
- A revision touches the groups that its steps change or send members to, and those of the members that they move, swap or remove. It doesn't touch a group just because a new key is already taken there, or because a spot names one of its members.
- A step returns nothing of its own. Those whom a step removes or hands back are in the report, unless they come back to the same group.
- A step may set limits that no size could meet, if a later one replaces them or removes the group.

# Notes

## Open questions
SPEC.md leaves these open. Each says what the package does today.
- **Do "size limits" include a minimum?** Yes, since the spec speaks of a group ending within "its limits". A group is within them from the moment it's made, so one with a minimum has to start with members.
- **Do the transfers in a batch happen one after another?** No, they happen at once. So a batch can name a member only once, and its spots refer to the groups as they were before it.
- **Who counts as moving together?** All the members that one change sends to the same spot of the same group, even in separate transfers of a batch. The order in which the caller lists them is ignored.
- **What does a swap exchange?** Two members. A batch can exchange the contents of two groups.
- **Does a member carry a value?** No. Groups and members are just keys, and callers keep what those stand for.
- **Should `move_all` of no members check its group and spot?** Today it's an empty batch, so it's accepted, and a mistyped group goes unnoticed until there's someone to move. It could be refused, as a missing fallback is.
- **Should programs under `must not panic` be able to make groups?** Today they can't, since the count of groups ever made could overflow. A new kind of refusal for that would allow it, but every caller that matches on refusals would have to handle it.
- **Which fault should a refusal name, if there are several?** Today it's the first one found, so the same batch in another order can get another refusal. The kinds of fault could be given a fixed order.
- **Are refusals worded for a program's own users?** Mostly, but a spot prints as it's written in code, as in `todo has no spot before("a")`. It could be put in words.

## Rules that must always hold
1. Every member appears exactly once, in the group that its own lookup names.
2. No group ever holds more members than its maximum, or fewer than its minimum.
3. A change that's refused changes nothing, even if most of its batch was fine.
4. A batch is judged by how the groups end, so full groups can trade members.
5. Members that move together keep their relative order, and so do those that stay.
6. No member is lost. One only leaves when it's removed, or is handed back as its group is removed.
7. A refusal is true of the call and the roster, since callers show it to their users.
8. A member lands at the spot that it asked for. Of those that go to the same spot, the ones from an older group go first.
9. `groups()` lists each group once, oldest first, and the two counts match what the groups hold.
10. Only `set_limits` changes a group's limits.
11. No call panics, whatever it's given, until a roster has made about 2^63 groups.
12. A group's memory is in proportion to what it holds now, however large it once was.

## Other rules that a user would notice
- A group's minimum doesn't stop the whole group from being merged or removed.
- A group can't be merged into itself, or be its own fallback. A fallback has to exist even if there's nobody to send to it.
- A split may leave either half empty, if its limits allow that.
- A group that's made by a split, or made again under an old key, counts as the newest.
- Swapping a member with itself, or moving it beside itself, is accepted and changes nothing.
- An empty batch is accepted.
- If a batch names several spots in the same gap, their members land in this order: `:first` or `:after` the member ahead, then `:at`, then `:before` the member behind or `:last`. A member that leaves still separates the spots on its two sides, and `:at` comes behind those.
- The size in a batch's refusal is the one that the group would have at the end of the whole batch.

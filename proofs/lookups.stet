// The lemmas that tie the lookups and `member_count` to what the groups hold.

part of roster

// Each place in a group is the one that its member's own lookups name.
pub proof fn lookups_agree<G: Key + Copy + Owned, M: Key + Copy + Owned>(
  roster: Roster<G, M>,
  group: G,
) {
  claim every at, member in roster.held_by(group) {
    roster.owner(member) == group and roster.position(member) == at
  }
}

// The groups' members, laid end to end, are the keys of the lookup table in some order.
proof fn sizes_add_up<G: Key + Copy + Owned, M: Key + Copy + Owned>(
  roster: Roster<G, M>,
  keys: [G],
) {
  require every key: G { keys.count_of(key) == Int(roster.members(key) is not none) }
  claim keys.sum(key => roster.held_by(key).size) == roster.owners.entries.size

  spec everyone = roster.held_by_all(keys)
  prove every member: M {
    everyone.count_of(member) == Int(roster.owners.entries.has(member))
  } by {
    counted_with_its_group(roster, keys, member)
  }

  keys_are_listed_once(roster.owners.entries)
  same_counts_same_size(everyone, roster.owners.entries.keys())
}

proof fn keys_are_listed_once<K: Key + Copy + Owned, V: Owned>(table: Map<K, V>) {
  claim every key: K { table.keys().count_of(key) == Int(table.has(key)) }
}

proof fn same_counts_same_size<M: Exact>(a: [M], b: [M]) {
  require every member in a + b { a.count_of(member) == b.count_of(member) }
  claim a.size == b.size by { permutation_size(a, b) }
}

spec fn Roster.held_by_all(self, keys: [G]) -> [M] {
  claim result.size == keys.sum(key => @held_by(key).size)
  claim every member in result { @owners.entries.keys().has(member) }

  last = keys.last() else return []
  @held_by_all(keys[..keys.size - 1]) + @held_by(last)
}

proof fn counted_with_its_group<G: Key + Copy + Owned, M: Key + Copy + Owned>(
  roster: Roster<G, M>,
  keys: [G],
  member: M,
) {
  claim roster.held_by_all(keys).count_of(member)
    == if roster.owner(member) is some(key) { keys.count_of(key) } else { 0 }

  if keys.size > 0 {
    counted_with_its_group(roster, keys[..keys.size - 1], member)
  }
}

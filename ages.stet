// A group's age, which decides the order of `groups()`, of members that go to the same spot, and of
// a revision's answer. Each group takes the next serial as it's made, so a lower one is older. The
// claims below `Roster` say that no two share one, and that a group keeps its own.

part of roster

// Returns the groups' keys, oldest first.
pub fn Roster.groups(self) -> List<G> {
  claim every group: G { result.count_of(group) == Int(@members(group) is not none) }
  claim every at, group in result {
    every earlier in 0..at { @is_older(result[earlier], group) }
  }

  // `oldest_first` needs each key to be listed once.
  proof keys_are_listed_once(@groups.entries)
  @oldest_first(@groups.entries.keys())
}

fn Roster.oldest_first(self, keys: [G]) -> List<G> {
  proved require every key in keys { @groups.entries.has(key) and keys.count_of(key) == 1 }
  claim every key: G { result.count_of(key) == keys.count_of(key) } by {
    // Sorting only reorders them.
    permutation_count_of(result, keys, key)
  }

  claim every at, key in result {
    every earlier in 0..at { @is_older(result[earlier], key) }
  }

  sorted = keys.sorted_by(key => @groups.entries[key].serial)

  // No key is repeated, so no two have the same age.
  prove every at, key in sorted {
    every earlier in 0..at { sorted[earlier] != key }
  } by {
    // A key that was there twice would be counted twice, in `keys` too.
    permutation_count_of(sorted, keys, key)
    if sorted[earlier] == key { count_of_repeated(sorted, earlier, at) }
  }

  sorted
}

// This has the package's only panic: the count overflows once a roster has made 2^63 groups.
fn take_serial(edit next_serial: Int) -> Int {
  serial = next_serial
  next_serial += 1
  serial
}

// The claims about age are written in terms of these definitions, which are never compiled.

pub spec fn Roster.serial(self, key: G) -> Int? { @groups.entries.get(key)?.serial }

// Whether two groups exist, and `a` was made first.
pub spec fn Roster.is_older(self, a: G, b: G) -> Bool {
  @groups.entries.get(a) is some(first)
    and @groups.entries.get(b) is some(second)
    and first.serial < second.serial
}

// Whether the groups that remain are in the order that they had, and are older than any new one.
pub spec fn Roster.keeps_group_order_of(self, before: Roster<G, M>) -> Bool {
  every a: G {
    every b: G {
      if @groups.entries.has(a) and @groups.entries.has(b) and before.groups.entries.has(a) {
        @is_older(a, b) == (before.is_older(a, b) or not before.groups.entries.has(b))
      }
    }
  }
}

// Whether each group that remains has kept its age, and one that the step made is the newest.
pub spec fn Roster.has_ages_after(self, step: Step<G, M>, before: Roster<G, M>) -> Bool {
  @next_serial == before.next_serial + Int(step is :add_group(_, _, _) | :split(_, _, _, _))
    and every key, group in @groups.entries {
      group.serial == (before.serial(key) else before.next_serial)
    }
}

// Whether the group of `a` was made before the group of `b`.
pub spec fn Roster.is_in_older_group(self, a: M, b: M) -> Bool {
  @owner(a) is some(one) and @owner(b) is some(other) and @is_older(one, other)
}

// Whether `a` is in an older group than `b`, or is ahead of it in the same one.
pub spec fn Roster.comes_before(self, a: M, b: M) -> Bool {
  @is_in_older_group(a, b) or @is_ahead(a, b)
}

// Whether members are in the order that they have now, with those from an older group first.
spec fn Roster.is_in_sequence(self, members: [M]) -> Bool {
  every i, later in members {
    every j in 0..i { @comes_before(members[j], later) }
  }
}

// The definitions by which a revision claims what it does and what it reports.

part of roster

// The limits that a step gives to a group, or none if it doesn't.
pub spec fn Step.limits_for<G: Key + Owned, M: Owned>(self, group: G) -> Limits? {
  match self {
    :add_group(key, limits, _) | :set_limits(key, limits) | :split(_, _, key, limits) => if key
        == group {
      limits
    } else {
      none
    }
    else => none
  }
}

// Whether a report lists, once each and in order, just those whose group isn't what it was.
pub spec fn Roster.is_report(self, report: [OwnerChange<G, M>], start: Roster<G, M>) -> Bool {
  (every member: M {
    report.map(change => change.member).count_of(member)
      == Int(start.owner(member) != @owner(member))
  })
    and (every change in report {
      change.from == start.owner(change.member) and change.to == @owner(change.member)
    })
    and @is_in_report_order(report.map(change => change.member), start)
}

// Whether the old members come first, in their old order, and newcomers follow in their new one.
pub spec fn Roster.is_in_report_order(self, members: [M], start: Roster<G, M>) -> Bool {
  every i, later in members {
    every j in 0..i {
      if start.owner(later) is not none {
        start.comes_before(members[j], later)
      } else {
        start.owner(members[j]) is not none or @comes_before(members[j], later)
      }
    }
  }
}

// Whether `a` is in an older group than `b`, or is ahead of it in the same one.
pub spec fn Roster.comes_before(self, a: M, b: M) -> Bool {
  @is_in_older_group(a, b) or @is_ahead(a, b)
}

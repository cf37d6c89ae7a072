// This file is only here for its proofs, and the package's users can't import it.

// This covers the package's code too.
must only panic explicitly

import ./roster {
  Limits, OwnerChange, Refusal, Removal, RevisionRefusal, Roster, Spot, Step, Transfer,
}

type Board = Roster<Text, Text>

// This is the package's main rule, in terms of just the calls that a user can make.
pub proof fn each_member_has_one_place(board: Board, member: Text, group: Text) {
  claim board.held_by(group).count_of(member) == Int(board.owner(member) == group)
  claim if board.owner(member) == group {
    board.position(member) is some(at) and board.held_by(group).get(at) == member
  }
}

pub proof fn the_lookups_agree_on_which_keys_exist(board: Board, member: Text, group: Text) {
  claim (board.position(member) is none) == (board.owner(member) is none)
  claim (board.limits(group) is none) == (board.members(group) is none)
  claim board.groups().has(group) == (board.members(group) is not none)
}

// This spells the rule out for itself, so that a slip in `Limits.admits` can't hide here too.
pub proof fn each_group_is_within_its_limits(board: Board, group: Text) {
  claim if board.members(group) is some(members) {
    board.limits(group) is some(limits)
      and members.size >= limits.min
      and members.size <= (limits.max else members.size)
  }
}

pub proof fn the_counts_match_the_groups(board: Board) {
  claim board.group_count() == board.groups().size
  claim board.member_count() == board.groups().sum(group => board.held_by(group).size)
}

// So whatever the other claims say of older groups, a user can check with `groups()`.
pub proof fn older_means_listed_earlier(board: Board, a: Text, b: Text) {
  claim board.is_older(a, b)
    == (board.groups().find(a) is some(first)
      and board.groups().find(b) is some(second)
      and first < second)
}

// A mistyped or deleted group, or a spot that isn't in it, never goes unnoticed.
pub fn move_all_needs_a_real_place(edit board: Board, members: [Text], to: Text, spot: Spot<Text>) {
  claim if succeeds {
    (old board).members(to) is some(held) and match spot {
      :first | :last => true
      :at(index) => 0 <= index <= held.size
      :before(anchor) | :after(anchor) => held.has(anchor)
    }
  }

  board.move_all(members, to, spot)
}

pub fn an_empty_transfer_is_accepted(edit board: Board) {
  claim succeeds

  board.transfer([])
}

// Clearing a group never removes or moves anyone outside it, or leaves one of its keys taken.
pub fn clearing_frees_only_its_own_members(edit board: Board, group: Text) -> List<Text> {
  claim every member: Text {
    (old board).owner(member) == group
      or (board.owner(member) == (old board).owner(member)
        and board.position(member) == (old board).position(member))
  }

  claim if succeeds {
    board.are_new(result)
      and every member: Text { result.has(member) == ((old board).owner(member) == group) }
  }

  board.clear_group(group)
}

// A revision's own claims are about any roster that its steps lead to. This shows that there is
// one, by comparing it with the ordinary calls, made one by one on a copy that has no limits.
pub fn a_revision_does_what_its_steps_would(
  edit board: Board,
  steps: [Step<Text, Text>],
) -> List<OwnerChange<Text, Text>> {
  spec plain = one_by_one(old board, steps)

  claim succeeds
    == (plain.made == steps.size
      and every group: Text { plain.board.ends_within_limits(group, steps, old board) })
  claim if succeeds {
    board.has_groups_of(plain.board) and board.is_report(result, old board)
  }

  claim if fails refusal {
    match refusal {
      :bad_step(number, reason) =>
        number == plain.made + 1 and plain.board.is_bad_step(reason, steps[plain.made])
      :bad_sizes(refusals) =>
        plain.made == steps.size and plain.board.are_bad_sizes(refusals, steps, old board)
    }
  }

  proof no_way_past(board, steps, plain.board, plain.made)
  board.revise(steps)
}

pub data Progress { board: Board, made: Size }

// Makes steps until one is refused.
pub fn one_by_one(start: Board, steps: [Step<Text, Text>]) -> Progress {
  claim result.made <= steps.size and result.board.is_after(steps[..result.made], start)
  claim result.made == steps.size or not result.board.can_make(steps[result.made])
  claim never panics except [roster.take_serial]
  claim terminates

  var board = without_limits(start)
  for made, step in steps {
    // The copy is itself a roster that the steps so far lead to.
    invariant has_no_limits(board) and board.is_after(steps[..made], start)

    make_alone(edit board, step) catch _ { return Progress { board, made } }
  }

  Progress { board, made: steps.size }
}

spec fn has_no_limits(board: Board) -> Bool {
  every group: Text {
    if board.limits(group) is some(limits) { limits.min == 0 and limits.max is none }
  }
}

fn without_limits(start: Board) -> Board {
  claim has_no_limits(result) and result.has_groups_of(start)

  var board = copy start
  groups = start.groups()
  for at, group in groups {
    invariant board.has_groups_of(start)
    invariant every done in groups[..at] { board.limits(done) == Limits {} }

    board.set_limits(group, Limits {}) catch _ { never }
  }

  board
}

fn make_alone(edit board: Board, step: Step<Text, Text>) {
  proved require has_no_limits(board)
  claim succeeds == (old board).can_make(step)
  claim if succeeds {
    has_no_limits(board) and board.has_made(step, old board)
  } else {
    identical(board, old board)
  }

  match step {
    :add_group(group, _, members) => board.add_group(group, Limits {}, members)
    :set_limits(group, _) => board.set_limits(group, Limits {})
    :add(member, to, spot) => board.add(member, to, spot)
    :remove(member) => board.remove(member)
    :move(member, to, spot) => board.move(member, to, spot)
    :move_all(members, to, spot) => board.move_all(members, to, spot)
    :transfer(batch) => board.transfer(batch)
    :swap(a, b) => board.swap(a, b)
    :split(group, spot, into, _) => board.split(group, spot, into, Limits {})
    :merge(group, into, spot) => board.merge(group, into, spot)
    :remove_group(group, removal) => board.remove_group(group, removal)
    :clear_group(group) => board.clear_group(group)
  }
}

// If some steps lead to a roster, none of them is one that could never be made.
proof fn no_way_past(start: Board, steps: [Step<Text, Text>], end: Board, made: Int) {
  require 0 <= made <= steps.size, end.is_after(steps[..made], start)
  claim every at in 0..made {
    any before: Board {
      before.is_after(steps[..at], start) and before.can_make(steps[at])
    }
  }

  if made > 0 {
    prove every before: Board {
      if before.is_after(steps[..made - 1], start) {
        every at in 0..made - 1 {
          any earlier: Board {
            earlier.is_after(steps[..at], start) and earlier.can_make(steps[at])
          }
        }
      }
    } by {
      if before.is_after(steps[..made - 1], start) { no_way_past(start, steps, before, made - 1) }
    }
  }
}

// A method's own claims hold for any arguments, so they say nothing of its defaults. These do.

pub fn add_goes_last(edit board: Board, member: Text, to: Text) {
  claim if succeeds { board.members(to) == (old board).held_by(to) + [member] }

  board.add(member, to)
}

pub fn move_goes_last(edit board: Board, member: Text, to: Text) {
  claim if succeeds { board.held_by(to).last() == member }

  board.move(member, to)
}

pub fn move_all_goes_last(edit board: Board, members: [Text], to: Text) {
  spec batch = roster.batch_of(members, to, :last)

  claim if succeeds { board.is_ordered_by(batch, old board) }

  board.move_all(members, to)
}

pub proof fn a_transfer_goes_last(member: Text, to: Text) {
  claim (Transfer<Text, Text> { member, to }).spot is :last
}

pub fn merge_goes_last(edit board: Board, group: Text, into: Text) {
  claim if succeeds {
    board.members(into) == (old board).held_by(into) + (old board).held_by(group)
  }

  board.merge(group, into)
}

pub fn a_new_group_is_empty_and_has_no_limits(edit board: Board, group: Text) {
  claim if succeeds {
    board.held_by(group).size == 0 and board.limits(group) == Limits { min: 0, max: none }
  }

  board.add_group(group)
}

pub fn a_split_sets_no_limits(edit board: Board, group: Text, spot: Spot<Text>, into: Text) {
  claim if succeeds { board.limits(into) == Limits { min: 0, max: none } }

  board.split(group, spot, into)
}

pub fn only_an_empty_group_is_removed(edit board: Board, group: Text) {
  claim succeeds == ((old board).members(group) is some(members) and members.size == 0)

  board.remove_group(group)
}

// No call panics or runs forever, on any roster and with any arguments.
//
// Generic code is only proved for the types that something calls it with, so this is also what has
// every other claim proved for keys that are Text.
pub fn make_any_call(edit board: Board, call: Call) {
  claim never panics except [roster.take_serial]
  claim terminates

  match call {
    :new => board = Board.new()
    :count => _ = (board.member_count(), board.group_count(), board.groups())
    :look_up_member(member) => _ = (board.owner(member), board.position(member))
    :look_up_group(group) => _ = (board.members(group), board.limits(group))
    :add_group(group, limits, members) => board.add_group(group, limits, members)
    :set_limits(group, limits) => board.set_limits(group, limits)
    :add(member, to, spot) => board.add(member, to, spot)
    :remove(member) => board.remove(member)
    :move(member, to, spot) => board.move(member, to, spot)
    :swap(a, b) => board.swap(a, b)
    :transfer(batch) => board.transfer(batch)
    :move_all(members, to, spot) => board.move_all(members, to, spot)
    :split(group, spot, into, limits) => board.split(group, spot, into, limits)
    :merge(group, into, spot) => board.merge(group, into, spot)
    :remove_group(group, removal) => board.remove_group(group, removal)
    :clear_group(group) => board.clear_group(group)
    :revise(steps) => board.revise(steps)
    :try_revision(steps) => _ = board.try_revision(steps)
    :allows(limits, size) => _ = limits.allows(size)
    :show(refusal) => _ = "{refusal}"
    :show_revision(refusal) => _ = "{refusal}"
  }
}

pub type Call =
  | new
  | count
  | look_up_member(Text)
  | look_up_group(Text)
  | add_group(Text, Limits, List<Text>)
  | set_limits(Text, Limits)
  | add(Text, Text, Spot<Text>)
  | remove(Text)
  | move(Text, Text, Spot<Text>)
  | swap(Text, Text)
  | transfer(List<Transfer<Text, Text>>)
  | move_all(List<Text>, Text, Spot<Text>)
  | split(Text, Spot<Text>, Text, Limits)
  | merge(Text, Text, Spot<Text>)
  | remove_group(Text, Removal<Text>)
  | clear_group(Text)
  | revise(List<Step<Text, Text>>)
  | try_revision(List<Step<Text, Text>>)
  | allows(Limits, Int)
  | show(Refusal<Text, Text>)
  | show_revision(RevisionRefusal<Text, Text>)

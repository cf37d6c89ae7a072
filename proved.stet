// This file is only here for its proofs, and the package's users can't import it.
import ./roster { Limits, Roster, Transfer }

type Board = Roster<Text, Text>

// This is the package's main rule, in terms of just the calls that a user can make.
pub proof fn each_member_has_one_place(board: Board, member: Text, group: Text) {
  claim board.held_by(group).count_of(member) == Int(board.owner(member) == group)
  claim if board.owner(member) == group {
    board.position(member) is some(at) and board.held_by(group).get(at) == member
  }
}

pub proof fn each_group_is_within_its_limits(board: Board, group: Text) {
  claim if board.members(group) is some(members) {
    board.limits(group) is some(limits)
      and members.size >= limits.min
      and members.size <= (limits.max else members.size)
  }
}

pub proof fn the_counts_match_the_groups(board: Board) {
  claim board.group_count() == board.groups().size
  claim board.member_count() == board.groups().sum(group => board.held_by(group).size)
}

// So whatever the other claims say of older groups, a user can check with `groups()`.
pub proof fn older_means_listed_earlier(board: Board, a: Text, b: Text) {
  claim board.is_older(a, b)
    == (board.groups().find(a) is some(first)
      and board.groups().find(b) is some(second)
      and first < second)
}

// Generic code is only proved for the types that something calls it with, so this makes every kind
// of change with keys that are Text.
pub fn call_with_text_keys(group: Text, member: Text, batch: [Transfer<Text, Text>]) {
  var board = Board.new()
  board.add_group(group)
  board.set_limits(group, Limits {})
  board.add(member, group)
  board.move(member, group)
  board.swap(member, member)
  board.transfer(batch)
  board.move_all([member], group)
  board.remove(member)
  board.split(group, :last, "other")
  board.merge("other", group)
  board.remove_group(group)
}

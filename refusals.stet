// Why a change or a revision wasn't made, and the words in which that prints.
// definitions/refusals.stet says when a refusal is true.

part of roster

// Why a change wasn't made.
pub type Refusal<G: Owned, M: Owned> =
  | no_such_group(G)
  | group_exists(G)
  | not_empty(G)
  | into_itself(G)
  | no_such_member(M)
  | member_exists(M)
  | listed_twice(M)
  | no_such_spot(group: G, spot: Spot<M>)
  | too_many(group: G, size: Int, max: Int)
  | too_few(group: G, size: Int, min: Int)

Refusal<G: Shown + Owned, M: Shown + Owned> is Shown {
  fn text(self) -> Text {
    match self {
      :no_such_group(group) => "there's no group {group}"
      :group_exists(group) => "there's already a group {group}"
      :not_empty(group) => "{group} still has members"
      :into_itself(group) => "{group} can't be merged into itself"
      :no_such_member(member) => "{member} isn't a member"
      :member_exists(member) => "{member} is already a member"
      :listed_twice(member) => "{member} is listed twice"
      :no_such_spot(group, :first) => "{group} has no first spot"
      :no_such_spot(group, :last) => "{group} has no last spot"
      :no_such_spot(group, :at(index)) => "{group} has no spot at index {index}"
      :no_such_spot(group, :before(anchor)) => "{group} has no spot before {anchor}"
      :no_such_spot(group, :after(anchor)) => "{group} has no spot after {anchor}"
      :too_many(group, size, max) => "{group} would hold {size}, and its maximum is {max}"
      :too_few(group, size, min) => "{group} would hold {size}, and its minimum is {min}"
    }
  }
}

// Why a revision wasn't made.
pub type RevisionRefusal<G: Owned, M: Owned> =
  // The first step that can't be made, counting from 1.
  | bad_step(number: Int, refusal: Refusal<G, M>)
  // A `:too_many` or a `:too_few` for each group that would end outside its limits, oldest first.
  | bad_sizes(refusals: List<Refusal<G, M>>)

RevisionRefusal<G: Shown + Owned, M: Shown + Owned> is Shown {
  fn text(self) -> Text {
    match self {
      :bad_step(number, refusal) => "step {number}: {refusal}"
      :bad_sizes(refusals) => refusals.map(refusal => "{refusal}").join("; ")
    }
  }
}

// Examples of `revise` and `try_revision`.
import roster { Limits, OwnerChange, RevisionRefusal, Step, Transfer }
import ./helpers { Board, board_of, picture_of, three_columns, words_of }

type Steps = List<Step<Text, Text>>

fn three_teams() -> Board {
  var teams = Board.new()
  teams.add_group("red", Limits { min: 3, max: 3 }, ["ann", "bob", "cat"])
  teams.add_group("blue", Limits { min: 1, max: 3 }, ["dan", "eve"])
  teams.add_group("bench", members: ["fay"])
  teams
}

const at_first = "red: ann bob cat; blue: dan eve; bench: fay"

// Returns the words in which the three teams refuse a revision, or none if they accept it. Trying
// it has to give the same, and a refusal has to change nothing.
fn refusal_words(steps: Steps) -> Text? {
  var teams = three_teams()
  tried = words_of(() => teams.try_revision(steps))
  expect words_of(() => teams.revise(steps)) == tried
  if tried is not none {
    expect picture_of(teams) == at_first
    expect teams.groups().all(group => teams.limits(group) == three_teams().limits(group))
  }

  tried
}

test "the first step that can't be made is refused, as the earlier ones left the roster" {
  steps: Steps = [
    :remove("bob"),
    :add("zed", "red", :last),
    :move("ann", "red", :before("bob")),
    :remove("quin"),
  ]
  expect refusal_words(steps) == "step 3: red has no spot before bob"
  expect three_teams().try_revision(steps) fails :bad_step(3, :no_such_spot("red", :before("bob")))
}

test "every group that would end outside its limits is named, oldest first" {
  steps: Steps = [
    :add_group("green", Limits { min: 1 }, []),
    :move_all(["fay", "ann"], "blue", :last),
  ]
  expect refusal_words(steps)
    == "red would hold 2, and its minimum is 3; blue would hold 4, and its maximum is 3; "
      + "green would hold 0, and its minimum is 1"
  expect three_teams().try_revision(steps) fails :bad_sizes([
    :too_few("red", 2, 3),
    :too_many("blue", 4, 3),
    :too_few("green", 0, 1),
  ])
}

test "a group that's made again is judged as the newest, by its new limits" {
  expect refusal_words([
    :remove_group("red", :hand_back),
    :add_group("red", Limits { max: 0 }, ["ann"]),
    :set_limits("bench", Limits { min: 2 }),
  ]) == "bench would hold 1, and its minimum is 2; red would hold 1, and its maximum is 0"
}

test "only the limits that a group ends with count, and not those of one that's gone" {
  impossible: Step<Text, Text> = :set_limits("blue", Limits { min: 5, max: 4 })
  expect refusal_words([impossible]) == "blue would hold 2, and its minimum is 5"
  expect refusal_words([impossible, :set_limits("blue", Limits { max: 2 })]) is none
  expect refusal_words([impossible, :merge("blue", "bench", :last)]) is none
}

test "a key is taken even if no step touches its group, and is free once it's removed" {
  expect refusal_words([:add("dan", "bench", :last)]) == "step 1: dan is already a member"
  expect refusal_words([:add_group("new", Limits {}, ["dan"])]) == "step 1: dan is already a member"
  expect refusal_words([:add_group("red", Limits {}, [])]) == "step 1: there's already a group red"
  expect refusal_words([:split("bench", :last, "red", Limits {})])
    == "step 1: there's already a group red"
  expect refusal_words([:remove("dan"), :add("dan", "bench", :last)]) is none
}

test "what an earlier step removed is gone" {
  gone: Step<Text, Text> = :remove_group("red", :hand_back)
  expect refusal_words([gone, :move("fay", "red", :last)]) == "step 2: there's no group red"
  expect refusal_words([gone, :swap("fay", "ann")]) == "step 2: ann isn't a member"
}

test "a step that moves nobody still needs its group and its spot" {
  expect refusal_words([:transfer([]), :move_all([], "x", :last)]) == "step 2: there's no group x"
  expect refusal_words([:move_all([], "red", :after("dan"))]) == "step 1: red has no spot after dan"
}

fn in_words(report: [OwnerChange<Text, Text>]) -> Text {
  report.map(each => "{each.member} ({each.from else "none"}, {each.to else "none"})").join(", ")
}

// Tries a revision and then makes it, and returns the report that both give.
fn revised(edit teams: Board, steps: Steps) -> Text {
  before = picture_of(teams)
  tried = teams.try_revision(steps)
  expect picture_of(teams) == before
  expect teams.revise(steps) == tried
  in_words(tried)
}

fn report_of(steps: Steps) -> Text {
  var teams = three_teams()
  revised(edit teams, steps)
}

test "a report has the old members in their old order, and then newcomers in their new one" {
  expect report_of([
    :add_group("green", Limits {}, ["xia"]),
    :add("yan", "bench", :last),
    :add("zed", "bench", :first),
    :move("fay", "green", :last),
    :move("eve", "green", :first),
    :swap("dan", "cat"),
  ])
    == "cat (red, blue), dan (blue, red), eve (blue, green), fay (bench, green), "
      + "zed (none, bench), yan (none, bench), xia (none, green)"
}

test "a report leaves out whoever ends with the group that they started with" {
  expect report_of([:swap("ann", "cat"), :move("dan", "blue", :last)]) == ""
  expect report_of([:remove("ann"), :add("ann", "bench", :last), :move("ann", "red", :last)]) == ""
  expect report_of([:add("zed", "red", :last), :remove("zed")]) == ""
  expect report_of([:merge("blue", "red", :last), :split("red", :at(3), "blue", Limits {})]) == ""
}

test "a member that's removed and added elsewhere is no newcomer" {
  expect report_of([
    :add("zed", "blue", :last),
    :remove("fay"),
    :add("fay", "red", :last),
    :remove("ann"),
  ]) == "ann (red, none), fay (bench, red), zed (none, blue)"
}

test "a team of exactly three can replace a player with a newcomer" {
  var teams = three_teams()
  steps: Steps = [:add("zed", "red", :after("bob")), :remove("bob")]
  expect in_words(teams.try_revision(steps)) == "bob (red, none), zed (none, red)"
  expect teams.owner("zed") is none
  expect revised(edit teams, steps) == "bob (red, none), zed (none, red)"
  expect teams.revise([]) == []
  expect picture_of(teams) == "red: ann zed cat; blue: dan eve; bench: fay"
}

test "a new team with a minimum can be picked from several old ones" {
  var teams = three_teams()
  pair = Limits { min: 2, max: 2 }
  expect revised(edit teams, [
    :add_group("green", pair, []),
    :move_all(["fay", "cat"], "green", :last),
    :set_limits("red", pair),
    :swap("fay", "dan"),
  ]) == "cat (red, green), dan (blue, green), fay (bench, blue)"
  expect picture_of(teams) == "red: ann bob; blue: fay eve; bench:; green: cat dan"
  expect teams.limits("red") == pair and teams.limits("green") == pair
  expect teams.limits("blue") == Limits { min: 1, max: 3 }
}

test "a group that's removed and made again is the newest, unless the revision is refused" {
  var teams = three_teams()
  steps: Steps = [
    :remove_group("red", :hand_back),
    :add_group("red", Limits { max: 2 }, ["yan", "cat"]),
    :add("bob", "blue", :first),
    :add("zed", "bench", :last),
    :remove("zed"),
  ]
  expect revised(edit teams, steps) == "ann (red, none), bob (red, blue), yan (none, red)"
  expect picture_of(teams) == "blue: bob dan eve; bench: fay; red: yan cat"
  expect teams.limits("red") == Limits { max: 2 }
  expect refusal_words(steps + [:remove("quin")]) == "step 6: quin isn't a member"
}

test "a group can be emptied below its minimum and then removed, but not the other way around" {
  var teams = three_teams()
  steps: Steps = [
    :move("dan", "bench", :at(0)),
    :move("eve", "bench", :at(1)),
    :remove_group("blue", :refuse),
  ]
  expect revised(edit teams, steps) == "dan (blue, bench), eve (blue, bench)"
  expect picture_of(teams) == "red: ann bob cat; bench: dan eve fay"
  expect refusal_words([steps[0], steps[2], steps[1]]) == "step 2: blue still has members"
}

test "a merge, a split and a batch can be steps" {
  var teams = three_teams()
  expect revised(edit teams, [
    :merge("blue", "red", :first),
    :split("red", :at(3), "spare", Limits { min: 2, max: 2 }),
    :transfer([
      Transfer { member: "fay", to: "spare", spot: :before("bob") },
      Transfer { member: "bob", to: "bench" },
    ]),
  ]) == "bob (red, bench), cat (red, spare), dan (blue, red), eve (blue, red), fay (bench, spare)"
  expect picture_of(teams) == "red: dan eve ann; bench: bob; spare: fay cat"
}

test "those whom a step clears are reported, unless they come back to the same group" {
  var board = three_columns()
  expect revised(edit board, [
    :move("a", "done", :last),
    :clear_group("done"),
    :add("e", "done", :last),
    :add("d", "todo", :first),
  ]) == "a (todo, none), f (done, none), d (done, todo)"
  expect picture_of(board) == "todo: d b c; done: e; later: g"
  expect board.limits("done") == Limits { max: 3 }
}

test "a member that a step cleared is gone, and a group that's gone can't be cleared" {
  var board = three_columns()
  expect words_of(() => board.revise([:clear_group("done"), :move("d", "todo", :last)]))
    == "step 2: d isn't a member"
  expect words_of(() => board.revise([:merge("later", "todo", :last), :clear_group("later")]))
    == "step 2: there's no group later"
  expect picture_of(board) == "todo: a b c; done: f d e; later: g"
}

test "a step can clear a group with a minimum, if the group ends within its limits" {
  clear: Step<Text, Text> = :clear_group("blue")
  expect refusal_words([clear]) == "blue would hold 0, and its minimum is 1"
  expect report_of([clear, :add("eve", "blue", :last)]) == "dan (blue, none)"
  expect report_of([clear, :set_limits("blue", Limits {})]) == "dan (blue, none), eve (blue, none)"
  expect report_of([clear, :remove_group("blue", :refuse)]) == "dan (blue, none), eve (blue, none)"
}

test "a group with a minimum can be renamed, by a split and a removal" {
  var board = board_of("x: a b; y: c")
  board.set_limits("x", Limits { min: 2 })
  steps: Steps = [:split("x", :first, "w", Limits { max: 2 }), :remove_group("x", :refuse)]
  expect revised(edit board, steps) == "a (x, w), b (x, w)"
  expect picture_of(board) == "y: c; w: a b" and board.limits("w") == Limits { min: 0, max: 2 }
}

// Examples of revisions, which use only what an importing program can.
import roster { Limits, OwnerChange, RevisionRefusal, Roster, Step, Transfer }

type Teams = Roster<Text, Text>
type Steps = List<Step<Text, Text>>

fn three_teams() -> Teams {
  var teams = Teams.new()
  teams.add_group("red", Limits { min: 3, max: 3 }, ["ann", "bob", "cat"])
  teams.add_group("blue", Limits { min: 1, max: 3 }, ["dan", "eve"])
  teams.add_group("bench", members: ["fay"])
  teams
}

fn words_of<E: Shown>(call: fn() fails E) -> Text? {
  call() catch refusal { return "{refusal}" }
  none
}

// Returns the words in which the three teams refuse a revision, or none if they accept it.
fn refusal_of(steps: Steps) -> Text? {
  words_of(() => { _ = three_teams().try_revision(steps) })
}

test "the first step that can't be made is refused, as the earlier ones left the roster" {
  steps: Steps = [
    :remove("bob"),
    :add("zed", "red", :last),
    :move("ann", "red", :before("bob")),
    :remove("quin"),
  ]
  expect refusal_of(steps) == "step 3: red has no spot before bob"
  expect three_teams().try_revision(steps) fails :bad_step(3, :no_such_spot("red", :before("bob")))
}

test "every group that would end outside its limits is named, oldest first" {
  steps: Steps = [
    :add_group("green", Limits { min: 1 }, []),
    :move_all(["fay", "ann"], "blue", :last),
  ]
  expect refusal_of(steps)
    == "red would hold 2, and its minimum is 3; blue would hold 4, and its maximum is 3; "
      + "green would hold 0, and its minimum is 1"
  expect three_teams().try_revision(steps) fails :bad_sizes([
    :too_few("red", 2, 3),
    :too_many("blue", 4, 3),
    :too_few("green", 0, 1),
  ])
}

test "a group that's made again is judged as the newest, by its new limits" {
  expect refusal_of([
    :remove_group("red", :hand_back),
    :add_group("red", Limits { max: 0 }, ["ann"]),
    :set_limits("bench", Limits { min: 2 }),
  ]) == "bench would hold 1, and its minimum is 2; red would hold 1, and its maximum is 0"
}

test "only the limits that a group ends with count, and not those of one that's gone" {
  impossible: Step<Text, Text> = :set_limits("blue", Limits { min: 5, max: 4 })
  expect refusal_of([impossible]) == "blue would hold 2, and its minimum is 5"
  expect refusal_of([impossible, :set_limits("blue", Limits { max: 2 })]) is none
  expect refusal_of([impossible, :merge("blue", "bench", :last)]) is none
}

test "a key is taken even if no step touches its group, and is free once it's removed" {
  expect refusal_of([:add("dan", "bench", :last)]) == "step 1: dan is already a member"
  expect refusal_of([:add_group("new", Limits {}, ["dan"])]) == "step 1: dan is already a member"
  expect refusal_of([:add_group("red", Limits {}, [])]) == "step 1: there's already a group red"
  expect refusal_of([:split("bench", :last, "red", Limits {})])
    == "step 1: there's already a group red"
  expect refusal_of([:remove("dan"), :add("dan", "bench", :last)]) is none
}

test "what an earlier step removed is gone" {
  gone: Step<Text, Text> = :remove_group("red", :hand_back)
  expect refusal_of([gone, :move("fay", "red", :last)]) == "step 2: there's no group red"
  expect refusal_of([gone, :swap("fay", "ann")]) == "step 2: ann isn't a member"
}

test "a step that moves nobody still needs its group and its spot" {
  expect refusal_of([:transfer([]), :move_all([], "x", :last)]) == "step 2: there's no group x"
  expect refusal_of([:move_all([], "red", :after("dan"))]) == "step 1: red has no spot after dan"
}

fn in_words(report: [OwnerChange<Text, Text>]) -> Text {
  report.map(each => "{each.member} ({each.from else "none"}, {each.to else "none"})").join(", ")
}

fn report_of(steps: Steps) -> Text { in_words(three_teams().try_revision(steps)) }

test "a report has the old members in their old order, and then newcomers in their new one" {
  expect report_of([
    :add_group("green", Limits {}, ["xia"]),
    :add("yan", "bench", :last),
    :add("zed", "bench", :first),
    :move("fay", "green", :last),
    :move("eve", "green", :first),
    :swap("dan", "cat"),
  ])
    == "cat (red, blue), dan (blue, red), eve (blue, green), fay (bench, green), "
      + "zed (none, bench), yan (none, bench), xia (none, green)"
}

test "a report leaves out whoever ends with the group that they started with" {
  expect report_of([:swap("ann", "cat"), :move("dan", "blue", :last)]) == ""
  expect report_of([:remove("ann"), :add("ann", "bench", :last), :move("ann", "red", :last)]) == ""
  expect report_of([:add("zed", "red", :last), :remove("zed")]) == ""
  expect report_of([:merge("blue", "red", :last), :split("red", :at(3), "blue", Limits {})]) == ""
}

test "a member that's removed and added elsewhere is no newcomer" {
  expect report_of([
    :add("zed", "blue", :last),
    :remove("fay"),
    :add("fay", "red", :last),
    :remove("ann"),
  ]) == "ann (red, none), fay (bench, red), zed (none, blue)"
}

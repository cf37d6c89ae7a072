// Revisions beside 100,000 groups that they don't touch. Each part has to take under ten seconds.
import roster { Limits, OwnerChange, Roster, Step }
import ./support/timing { report_time }

type Teams = Roster<Text, Text>
type Steps = List<Step<Text, Text>>
type Entry = OwnerChange<Text, Text>

fn replace_players(edit teams: Teams) {
  var leaver = "bob"
  for n in 0..10_000 {
    newcomer = "substitute {n}"
    steps: Steps = [:add(newcomer, "red", :after(leaver)), :remove(leaver)]
    report = [
      Entry { member: leaver, from: "red", to: none },
      Entry { member: newcomer, from: none, to: "red" },
    ]
    if teams.try_revision(steps) != report { panic("trying {newcomer} gave the wrong report") }
    if teams.revise(steps) != report { panic("adding {newcomer} gave the wrong report") }
    leaver = newcomer
  }

  if teams.members("red") != ["ann", leaver, "cat"] { panic("red has the wrong players") }
}

fn fill_bench(edit teams: Teams) {
  names = List.filled_by(200_000, n => "reserve {n}")
  report = teams.revise(names.map(name => Step<Text, Text>.add(name, "bench", :last)))
  if report != names.map(member => Entry { member, from: none, to: "bench" }) {
    panic("the report doesn't list the newcomers in order")
  }
}

fn main() {
  var teams = Teams.new()
  teams.add_group("red", Limits { min: 3, max: 3 }, ["ann", "bob", "cat"])
  teams.add_group("blue", Limits { min: 1, max: 3 }, ["dan", "eve"])
  teams.add_group("bench", members: ["fay"])
  for team in 0..100_000 {
    teams.add_group("team {team}", members: List.filled_by(10, n => "player {team}.{n}"))
  }

  var start = Clock.monotonic()
  replace_players(edit teams)
  report_time("10,000 revisions", start)

  start = Clock.monotonic()
  fill_bench(edit teams)
  report_time("A revision of 200,000 steps", start)
}

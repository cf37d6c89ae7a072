// The largest case that README.md speaks of: a million members with Text keys, moved in one batch,
// cut into a thousand groups, and gathered again by one revision.
import roster { Limits, Roster, Step }

const size = 1_000_000
const batch_size = 1_000

fn main() {
  names = List.filled_by(size, n => "file {n}")
  var files = Roster<Text, Text>.new()
  files.add_group("inbox", members: names)
  files.add_group("queue", Limits { max: size })
  files.move_all(names.reversed(), to: "queue")
  if files.members("queue") != names { panic("the batch didn't keep their order") }

  // The group is full, and this spot takes the longest search.
  files.move_all([], to: "queue", spot: :after(names[size - 1]))

  for n in reverse 0..size / batch_size {
    files.split("queue", :at(n * batch_size), into: "batch {n}")
  }

  for at, name in names {
    if files.owner(name) != "batch {at / batch_size}" { panic("{name} is in the wrong group") }
  }

  report = files.revise(
    List.filled_by(size / batch_size, n => Step<Text, Text>.merge("batch {n}", "queue", :last))
  )
  if files.members("queue") != names { panic("the revision didn't keep their order") }

  // The report has older groups first, and the last batch was the first to be split off.
  if report.size != size { panic("the report doesn't list everyone") }
  for at, change in report {
    batch = (size - 1 - at) / batch_size
    if change.member != names[batch * batch_size + at % batch_size] {
      panic("{change.member} is out of order in the report")
    }
  }
}

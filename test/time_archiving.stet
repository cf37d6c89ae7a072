// Moving 20,000 groups of ten to the end of one archive, by a batch for each, has to take under ten
// seconds with either kind of batch.
import roster { Refusal, Roster, Transfer }
import ./support/timing { check_time, report_time }

type Files = Roster<Text, Text>

const batch_count = 20_000
const batch_size = 10

fn archive_all(title: Str, archive: fn(edit Files, [Text]) fails Refusal<Text, Text>) {
  names = List.filled_by(batch_count * batch_size, n => "file {n}")
  var files = Files.new()
  files.add_group("archive")
  for batch in names.chunks(batch_size) { files.add_group("from {batch[0]}", members: batch) }

  start = Clock.monotonic()
  for batch in names.chunks(batch_size) {
    archive(edit files, batch)
    check_time(title, start)
  }

  report_time(title, start)
  if files.members("archive") != names { panic("the archive doesn't hold them all in order") }
}

fn main() {
  archive_all("move_all", (edit files, batch) => files.move_all(batch, to: "archive"))
  archive_all("transfer", (edit files, batch) => files.transfer(batch.map(member => Transfer {
    member,
    to: "archive",
  })))
}

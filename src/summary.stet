// Sums a run up: the files, the duplicates, the missed deadlines, the reserves and the recorder.
import unicode
import ./mission { Mission }
import ./portions
import ./reserves { Reserve }
import ./simulation { Outcome }
import ./tally { Fate, FileTally, Traffic }
import ./wording { pass_name, portions_phrase, portion_list }

pub fn sections(mission: Mission, outcome: Outcome, files: [FileTally]) -> List<Text> {
  traffic = tally.traffic(mission, outcome)
  short = files.filter(file => not file.is_in_time())
  var all: List<Text> = [
    section("Files", file_table(mission, files)),
    section(
      "Duplicate transmissions",
      traffic.duplicates.map(
        each => "{pass_name(mission, each.pass)}: {portion_list(mission, each.runs)}"
      ),
    ),
    section("Late or missing data", short.flat_map(file => shortfall_lines(mission, file))),
  ]
  if not mission.reserves.is_empty() {
    all.push(section("Reserves", mission.reserves.map(reserve => reserve_line(outcome, reserve))))
    all.push(section("By priority", priority_table(mission, outcome, files)))
  }

  all.push(section("Totals", total_lines(outcome, traffic)))
  all
}

pub fn section(title: Str, lines: [Text]) -> Text {
  if lines.is_empty() { return "{title}\n  none\n" }
  "{title}\n{lines.map(line => "  {line}\n").join("")}"
}

fn file_table(mission: Mission, files: [FileTally]) -> List<Text> {
  var rows: List<List<Text>> = [["name", "priority", "bytes", "archived", "state"]]
  for file in files {
    log = mission.files[file.file]
    archived = "{file.fates.count(fate => fate is :in_time | :late)}/{file.fates.size}"
    rows.push([log.name, "{log.priority}", "{log.bytes}", archived, state(file)])
  }

  unicode.format_table(rows, [:left, :right, :right, :right]).lines().map(line => "{line}")
}

fn state(file: FileTally) -> Text {
  if not file.is_complete() { return "incomplete" }
  at = file.last_stored_at else return "empty"
  if file.is_in_time() { "complete at {at}s" } else { "complete at {at}s, late" }
}

fn shortfall_lines(mission: Mission, file: FileTally) -> List<Text> {
  log = mission.files[file.file]
  var lines: List<Text> = [
    match log.deadline {
      some(deadline) => "{log.name} missed its deadline of {deadline}s"
      none => "{log.name} is incomplete, and has no deadline"
    },
  ]
  for fate in Fate.all {
    runs = file.runs(fate)
    if fate is not :in_time and not runs.is_empty() {
      lines.push("  {fate.description}: {portion_list(mission, runs)}")
    }
  }

  lines
}

fn reserve_line(outcome: Outcome, reserve: Reserve) -> Text {
  room = "{reserve.bytes} bytes for priority {reserve.priority}"
  ordered_at = reserve.ordered_at else return "{room}: in force from the start"
  match outcome.readings.in_force_from.get(reserve) {
    some(at) => "{room}, ordered at {ordered_at}s: in force from {at}s"
    none => "{room}, ordered at {ordered_at}s: never in force"
  }
}

fn priority_table(mission: Mission, outcome: Outcome, files: [FileTally]) -> List<Text> {
  var fates_by_priority = Map<Int, List<Fate>>()
  for file in files {
    fates_by_priority.get_or_insert(mission.files[file.file].priority, []).extend(file.fates)
  }

  var headings: List<Text> = ["priority", "portions"]
  for fate in Fate.all { headings.push(fate.heading) }
  headings.push("peak bytes")

  var rows: List<List<Text>> = [headings]
  for priority in reverse fates_by_priority.keys().sorted() {
    fates = fates_by_priority[priority]
    var row: List<Text> = ["{priority}", "{fates.size}"]
    for fate in Fate.all { row.push("{fates.count(each => each == fate)}") }
    row.push("{outcome.readings.peak_held[priority]}")
    rows.push(row)
  }

  unicode.format_table(rows, rows[0].map(_ => unicode.Align.right)).lines().map(line => "{line}")
}

fn total_lines(outcome: Outcome, traffic: Traffic) -> List<Text> {
  duplicates =
    traffic.duplicates.sum(each => portions.total(each.runs)).with_noun("duplicate", "duplicates")
  retries = traffic.retries.with_noun("retry", "retries")
  peak = "{outcome.readings.peak_used} of {outcome.satellite.capacity} bytes"
  [
    "sent: {portions_phrase(traffic.sent)}, including {retries} and {duplicates}",
    "archived: {portions_phrase(outcome.archive.portions.size)}",
    "recorder: {peak} at its fullest, and {outcome.satellite.used} at the end",
  ]
}

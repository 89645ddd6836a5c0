// Tells the story of a run: each booking, log, plan, pass and report, in order.
import ./intake { Intake }
import ./journal { Contact, Entry, Heard }
import ./messages { Plan }
import ./mission { FileId, Mission, PassId }
import ./portions { Run }
import ./wording { pass_name, portions_phrase, portion_list }

pub fn lines(mission: Mission, journal: [Entry]) -> List<Text> {
  last = journal.last() else return []
  width = "{last.at}s".size
  var output = List<Text>(), previous: Frozen<Plan>? = none
  for entry in journal {
    paragraph: List<Text> = match entry.event {
      :booked(pass) => ["{pass_name(mission, pass)} is booked"]
      :recorded(file, intake) => recording_lines(mission, file, intake)
      :planned(plan, overdue) => plan_lines(mission, plan, replace(edit previous, plan), overdue)
      :contact(contact) => contact_lines(mission, contact)
      :reported(pass, stored) => [
        "report of {pass_name(mission, pass)}: {portions_phrase(portions.total(stored))} archived",
      ]
    }

    output.push("{"{entry.at}s".pad_start(width)}  {paragraph[0]}")
    for detail in paragraph[1..] { output.push("{" ".repeat(width)}    {detail}") }
  }

  output
}

fn recording_lines(mission: Mission, file: FileId, intake: Intake) -> List<Text> {
  Intake { kept, turned_away, .. } = intake
  count = mission.portion_count(file)
  overflow = if kept < count { ", but the recorder has room for only {kept}" } else { "" }
  heading = "{mission.files[file].name} is recorded: {portions_phrase(count)}{overflow}"
  if turned_away == 0 { return [heading] }
  refused = Run { file, first: kept, count: turned_away }
  [heading, "turned away: {portion_list(mission, [refused])}"]
}

// Shows only the passes in which a plan differs from the one before.
fn plan_lines(
  mission: Mission,
  plan: Plan,
  previous: Frozen<Plan>?,
  overdue: [PassId],
) -> List<Text> {
  var changes = List<Text>()
  for pass in plan.carrier..mission.passes.size {
    runs = plan.assignments[pass]
    is_same = if previous is some(before) {
      before.assignments[pass] == runs
    } else {
      runs.is_empty()
    }

    if is_same { continue }
    load = "{portions.total(runs)}/{mission.slots(pass)}"
    changes.push("{pass_name(mission, pass)} {load}: {portion_list(mission, runs)}")
  }

  comparison: Text = match previous {
    none => if changes.is_empty() { ": nothing to send" } else { "" }
    some(before) => ": as plan {before.number}{if changes.is_empty() { "" } else { ", except" }}"
  }

  heading: List<Text> = [
    "plan {plan.number}, to go up in {pass_name(mission, plan.carrier)}{comparison}",
  ]
  heading
    + changes
    + overdue.map(pass => "counts {pass_name(mission, pass)} as lost: its report is overdue")
}

fn contact_lines(mission: Mission, contact: Contact) -> List<Text> {
  following = if contact.plan is some(number) { "follows plan {number}" } else { "has no plan" }
  counts = "{portions.total(contact.sent())} sent, {portions.total(contact.caught)} caught"
  var output: List<Text> = ["{pass_name(mission, contact.pass)} {following}: {counts}"]
  start = mission.passes[contact.pass].start
  match contact.uplink {
    :unavailable => {}
    :no_command => output.push("uplink: no command reached the station in time")
    :spoiled(plan) => output.push("uplink: plan {plan} didn't get through")
    :delivered(Heard { plan, at, .. }) =>
      output.push("uplink: plan {plan} is aboard{time_if_late(at, start)}")
    :overtaken(Heard { plan, at, .. }) => output.push(
      "uplink: plan {plan} got through{time_if_late(at, start)}, but a newer one is aboard"
    )
  }

  freed = contact.freed()
  caught = Set.of(portions.expand(contact.caught))
  missed =
    portions.runs_of(portions.expand(contact.sent()).filter(portion => not caught.has(portion)))
  for (label, runs) in [("freed", freed), ("caught", contact.caught), ("missed", missed)] {
    if not runs.is_empty() { output.push("{label}: {portion_list(mission, runs)}") }
  }

  output
}

fn time_if_late(at: Int, start: Int) -> Text {
  if at > start { " at {at}s" } else { "" }
}

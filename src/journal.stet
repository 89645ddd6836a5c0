// What an observer would see of a run, in order of time.
import ./intake { Intake }
import ./messages { Plan }
import ./mission { FileId, Mission, PassId }
import ./portions { Run }

// A command that got through: its plan's number, when it acted, and what its receipts freed.
pub data Heard { plan: Int, at: Int, freed: List<Run> = [] }

// What came of a pass's uplink.
pub type Uplink =
  | unavailable
  | no_command
  | spoiled(plan: Int)
  | delivered(Heard)
  | overtaken(Heard)  // The satellite took the receipts, but already had a newer plan.

// Portions that were sent back to back from one of a pass's slots on.
pub data Stretch { first_slot: Int, runs: List<Run> }

pub data Contact {
  pass: PassId,
  uplink: Uplink,
  plan: Int? = none,  // The one that the pass ended on.
  stretches: List<Stretch> = [],
  caught: List<Run> = [],
}

pub fn Contact.sent(self) -> List<Run> { @stretches.flat_map(stretch => stretch.runs) }

pub fn Contact.freed(self) -> List<Run> {
  if @uplink is :delivered(heard) | :overtaken(heard) { heard.freed } else { [] }
}

pub type Event =
  | booked(PassId)
  | recorded(file: FileId, Intake)
  | planned(plan: Frozen<Plan>, overdue: List<PassId>)
  | contact(Contact)
  | reported(pass: PassId, stored: List<Run>)

pub data Entry { at: Int, event: Event }

// Adds an event that has just happened. A pass goes where it opened, even if it had to wait for its
// command. That's after all else in that second, apart from later passes.
pub fn add(edit entries: List<Entry>, mission: Mission, now: Int, take event: Event) {
  :contact(Contact { pass, .. }) = event else {
    entries.push(Entry { at: now, event })
    return
  }

  at = mission.passes[pass].start
  place = entries.partition_point(entry => {
    if entry.event is :contact(other) { other.pass < pass } else { entry.at <= at }
  })

  entries.insert(place, Entry { at, event })
}

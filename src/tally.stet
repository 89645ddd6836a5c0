// Works out from a finished run what became of each file, and what was sent more than once.
import ./mission { FileId, Mission, PassId }
import ./portions { Portion, Run }
import ./simulation { Outcome }

pub table Fate | description: Str {
  in_time      | "in time"
  late         | "late"
  aboard       | "still aboard"
  overflowed   | "lost to a full recorder"
}

pub data FileTally {
  file: FileId,
  fates: List<Fate>,  // By portion.
  last_stored_at: Int?,
}

pub fn FileTally.is_complete(self) -> Bool { @fates.all(fate => fate is :in_time | :late) }

pub fn FileTally.is_in_time(self) -> Bool { @fates.all(fate => fate is :in_time) }

pub fn FileTally.runs(self, fate: Fate) -> List<Run> {
  portions.runs_where(@file, @fates.size, index => @fates[index] == fate)
}

pub fn files(mission: Mission, outcome: Outcome) -> List<FileTally> {
  List.filled_by(mission.files.size, file => tally_file(mission, outcome, file))
}

fn tally_file(mission: Mission, outcome: Outcome, file: FileId) -> FileTally {
  overflow = outcome.satellite.overflowed.first_where(run => run.file == file)
  var tally = FileTally { file, fates: [], last_stored_at: none }
  for index in 0..mission.portion_count(file) {
    portion = Portion { file, index }
    if outcome.archive.portions.get(portion) is some(stored) {
      tally.fates.push(if mission.files[file].is_in_time(stored.at) { :in_time } else { :late })
      tally.last_stored_at = max(tally.last_stored_at else stored.at, stored.at)
    } else if outcome.satellite.recorder.has(portion) {
      tally.fates.push(:aboard)
    } else if overflow is some(lost) and index >= lost.first {
      tally.fates.push(:overflowed)
    } else {
      panic("a portion is freed only once it's in the archive")
    }
  }

  tally
}

// Portions that a pass sent although an earlier pass had caught them.
pub data Duplicates { pass: PassId, runs: List<Run> }

pub data Traffic {
  sent: Int = 0,
  retries: Int = 0,  // Sent again after every earlier try was lost.
  duplicates: List<Duplicates> = [],
}

pub fn traffic(outcome: Outcome) -> Traffic {
  var totals = Traffic {}, was_caught = Map<Portion, Bool>()
  for entry in outcome.journal {
    :contact(contact) = entry.event else continue
    var needless = List<Portion>()
    for portion in portions.expand(contact.sent) {
      totals.sent += 1
      match was_caught.get(portion) {
        some(true) => needless.push(portion)
        some(false) => totals.retries += 1
        none => was_caught[portion] = false
      }
    }

    for portion in portions.expand(contact.caught) { was_caught[portion] = true }
    if not needless.is_empty() {
      totals.duplicates.push(Duplicates { pass: contact.pass, runs: portions.runs_of(needless) })
    }
  }

  totals
}

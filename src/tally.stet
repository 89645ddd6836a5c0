// Works out from a finished run what became of each file, and what was sent more than once.
import ./archive { Archive }
import ./intake { Intake }
import ./mission { FileId, LogFile, Mission, PassId }
import ./portions { Portion, Run }
import ./simulation { Outcome }

pub table Fate | description: Str          | heading: Str {
  in_time      | "in time"                 | "in time"
  late         | "late"                    | "late"
  aboard       | "still aboard"            | "still aboard"
  turned_away  | "turned away"             | "turned away"
  lost         | "lost to a full recorder" | "lost"
}

pub data FileTally {
  file: FileId,
  fates: List<Fate>,  // By portion.
  last_stored_at: Int?,
}

pub fn FileTally.is_complete(self) -> Bool {
  claim result == not (@fates.has(:aboard) or @fates.has(:turned_away) or @fates.has(:lost))

  @fates.all(fate => fate is :in_time | :late)
}

pub fn FileTally.is_in_time(self) -> Bool {
  claim result == (@is_complete() and not @fates.has(:late))

  @fates.all(fate => fate is :in_time)
}

pub fn FileTally.runs(self, fate: Fate) -> List<Run> {
  claim every portion: Portion {
    portions.covers(result, portion)
      == (portion.file == @file and @fates.get(portion.index) == fate)
  }

  portions.runs_where(@file, @fates.size, index => @fates[index] == fate)
}

// The run bears out this fate for the portion.
spec fn is_borne_out(log: LogFile, outcome: Outcome, portion: Portion, fate: Fate) -> Bool {
  stored = outcome.archive.portions.get(portion)
  is_aboard = outcome.satellite.recorder.has(portion)
  noted = outcome.satellite.cut_short.get(portion.file)
  is_turned_away = noted is some(intake) and intake.turns_away(portion.index)
  is_lost = noted is some(intake) and intake.loses(portion.index)
  match fate {
    :in_time => stored is some(kept) and (log.deadline is not some(due) or kept.at <= due)
    :late => stored is some(kept) and log.deadline is some(due) and kept.at > due
    :aboard => stored is none and is_aboard
    :turned_away => stored is none and not is_aboard and is_turned_away
    :lost => stored is none and not is_aboard and not is_turned_away and is_lost
  }
}

// `time` is the latest at which any of the file's first `count` portions was stored.
spec fn is_latest(archive: Archive, file: FileId, count: Int, time: Int?) -> Bool {
  (every index in 0..count {
    archive.portions.get(Portion { file, index }) is not some(stored)
      or (time is some(latest) and stored.at <= latest)
  })
    and (time is none
      or any index in 0..count { archive.portions.get(Portion { file, index })?.at == time })
}

// The tally gives each of the file's portions its true fate, and has the time of the last arrival.
pub spec fn is_true(tally: FileTally, mission: Mission, outcome: Outcome) -> Bool {
  log = mission.files.get(tally.file) else return false
  tally.fates.size == log.bytes.ceil_div(mission.portion_bytes)
    and is_latest(outcome.archive, tally.file, tally.fates.size, tally.last_stored_at)
    and every index, fate in tally.fates {
      is_borne_out(log, outcome, Portion { file: tally.file, index }, fate)
    }
}

pub fn files(mission: Mission, outcome: Outcome) -> List<FileTally> {
  claim result.size == mission.files.size
  claim every file, tally in result { tally.file == file and is_true(tally, mission, outcome) }

  List.filled_by(mission.files.size, file => tally_file(mission, outcome, file))
}

fn tally_file(mission: Mission, outcome: Outcome, file: FileId) -> FileTally {
  require 0 <= file < mission.files.size
  claim result.file == file and is_true(result, mission, outcome)

  count = mission.portion_count(file)
  intake = outcome.satellite.cut_short.get(file) else Intake { kept: count }
  var tally = FileTally { file, fates: [], last_stored_at: none }
  for index in 0..count {
    invariant tally.file == file and tally.fates.size == index

    // A portion that's archived counts as that, even if it's still aboard for want of a receipt.
    portion = Portion { file, index }
    if outcome.archive.portions.get(portion) is some(stored) {
      tally.fates.push(if mission.files[file].is_in_time(stored.at) { :in_time } else { :late })
      tally.last_stored_at = max(tally.last_stored_at else stored.at, stored.at)
    } else if outcome.satellite.recorder.has(portion) {
      tally.fates.push(:aboard)
    } else {
      tally.fates.push(match intake.verdict(index) {
        :turned_away => :turned_away
        :lost => :lost
        :kept => panic("a portion is freed only once it's in the archive")
      })
    }
  }

  tally
}

// Portions that a pass sent although a station had already caught them.
pub data Duplicates { pass: PassId, runs: List<Run> }

pub data Traffic {
  sent: Int = 0,
  retries: Int = 0,  // Sent again after every earlier try was lost.
  duplicates: List<Duplicates> = [],
}

pub fn traffic(mission: Mission, outcome: Outcome) -> Traffic {
  var totals = Traffic {}, was_caught = Map<Portion, Bool>()
  var needless = List.filled(mission.passes.size, List<Portion>())
  for sent in transmissions(mission, outcome) {
    totals.sent += 1
    if was_caught.get(sent.portion) == true {
      needless[sent.pass].push(sent.portion)
    } else {
      if was_caught.has(sent.portion) { totals.retries += 1 }
      was_caught[sent.portion] = sent.is_caught
    }
  }

  for pass, repeated in needless {
    if repeated.is_empty() { continue }
    totals.duplicates.push(Duplicates { pass, runs: portions.runs_of(repeated) })
  }

  totals
}

data Transmission { portion: Portion, pass: PassId, ends_at: Int, is_caught: Bool }

// Every frame that was sent, in order of time. Passes may overlap, so that isn't pass by pass.
fn transmissions(mission: Mission, outcome: Outcome) -> List<Transmission> {
  var all = List<Transmission>()
  for entry in outcome.journal {
    :contact(contact) = entry.event else continue
    caught = Set.of(portions.expand(contact.caught))
    for stretch in contact.stretches {
      for position, portion in portions.expand(stretch.runs) {
        ends_at = mission.slot_end(contact.pass, stretch.first_slot + position)
        all.push(Transmission {
          portion,
          pass: contact.pass,
          ends_at,
          is_caught: caught.has(portion),
        })
      }
    }
  }

  all.sort_by(sent => sent.ends_at)
  all
}

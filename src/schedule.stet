// Divides the portions that are still wanted among the passes.
import ./booking { Load, Request }
import ./mission { FileId, Mission, PassId }
import ./portions { Run }

// The window is long enough to send these portions at the pass's rate, even if all are full size.
pub spec fn fits(mission: Mission, pass: Int, runs: [Run]) -> Bool {
  window = mission.passes.get(pass) else return false
  runs.sum(run => run.count) * mission.portion_bytes
    <= (window.end - window.start) * window.bytes_per_second
}

// Returns the runs that each of the mission's passes should send, using none before `first_pass`.
// `wanted` has the runs of each file.
pub fn assign(mission: Mission, first_pass: PassId, wanted: [List<Run>]) -> List<List<Run>> {
  claim result.size == mission.passes.size
  claim every pass, runs in result { fits(mission, pass, runs) }
  claim every pass, runs in result { pass >= first_pass or runs.is_empty() }

  files = by_importance(mission).filter(file => not wanted[file].is_empty())
  requests = files.map(file => request_for(mission, file, first_pass, portions.total(wanted[file])))
  slots = List.filled_by(mission.passes.size, pass => mission.slots(pass))
  var waiting = files.map(file => wanted[file].reversed()), assignments = List<List<Run>>()
  for pass, load in booking.share_out(requests, slots) {
    assignments.push(if pass < first_pass { [] } else { fill(load, edit waiting) })
  }

  assignments
}

// Ties in priority go to the earlier deadline, and then to the file that's listed first.
fn by_importance(mission: Mission) -> List<FileId> {
  List.filled_by(mission.files.size, file => file).sorted_by(file => {
    log = mission.files[file]
    (-i128(log.priority), log.deadline is none, log.deadline else 0)
  })
}

fn request_for(mission: Mission, file: FileId, first_pass: PassId, count: Size) -> Request {
  log = mission.files[file]
  var request = Request { count, in_time: [] }
  for pass in first_pass..mission.passes.size {
    if mission.passes[pass].start < log.recorded_at { continue }
    if log.is_in_time(mission.report_due(pass)) {
      request.in_time.push(pass)
    } else {
      request.late.push(pass)
    }
  }

  request
}

// Puts portions in a pass's booked slots, most important first. `waiting` has each rank's runs.
fn fill(load: Load, edit waiting: [List<Run>]) -> List<Run> {
  claim result.sum(run => run.count) <= load.slots

  var runs = List<Run>()
  shares = load.shares.entry_list().sorted_by(share => share.key)
  for done, share in shares {
    invariant runs.sum(run => run.count) == shares[..done].sum(each => each.value)

    runs.append(take_portions(edit waiting[share.key], share.value))
  }

  runs
}

// Removes the next `count` portions from a list that has its next run last.
fn take_portions(edit waiting: List<Run>, count: Size) -> List<Run> {
  claim result.sum(run => run.count) == count

  var taken = List<Run>(), left = count
  while left > 0 {
    invariant taken.sum(run => run.count) + left == count

    next = waiting.pop() else panic("a file is booked no more slots than it asked for")
    part = min(left, next.count)
    taken.push(Run { ..next, count: part })
    if part < next.count {
      waiting.push(Run { ..next, first: next.first + part, count: next.count - part })
    }

    left -= part
  }

  taken
}

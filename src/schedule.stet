// Divides the portions that are still wanted among the passes.
import ./booking { Load, Request }
import ./mission { FileId, Mission, PassId }
import ./portions { Run }

// The window is long enough to send these portions at the pass's rate, even if all are full size.
pub spec fn fits(mission: Mission, pass: Int, runs: [Run]) -> Bool {
  window = mission.passes.get(pass) else return false
  runs.sum(run => run.count) * mission.portion_bytes
    <= (window.end - window.start) * window.bytes_per_second
}

// Returns the runs that each of the mission's passes should send, using none before `first_pass`.
// `wanted` has the runs of each file.
pub fn assign(mission: Mission, first_pass: PassId, wanted: [List<Run>]) -> List<List<Run>> {
  claim result.size == mission.passes.size
  claim every pass, runs in result { fits(mission, pass, runs) }
  claim every pass, runs in result { pass >= first_pass or runs.is_empty() }

  counts = wanted.map(runs => Size(portions.total(runs)))
  requests = ranked_requests(mission, first_pass, counts)
  slots = List.filled_by(mission.passes.size, pass => mission.slots(pass))
  var waiting = wanted.map(runs => runs.reversed()), assignments = List<List<Run>>()
  for pass, load in booking.share_out(requests, counts, slots) {
    assignments.push(if pass < first_pass { [] } else { fill(load, requests, edit waiting) })
  }

  assignments
}

// Within a priority, deadlines that can be met come first. Data that will be late then competes
// like data that has no deadline, so that missing one doesn't leave an important file aboard for
// good.
fn ranked_requests(mission: Mission, first_pass: PassId, counts: [Size]) -> List<Request> {
  var urgent = List<Request>(), unhurried = List<Request>()
  for file, log in mission.files {
    if counts[file] == 0 { continue }
    var in_time = List<PassId>(), others = List<PassId>()
    for pass in first_pass..mission.passes.size {
      if mission.passes[pass].start < log.recorded_at { continue }
      meets_deadline = log.deadline is not none and log.is_in_time(mission.report_due(pass))
      if meets_deadline { in_time.push(pass) } else { others.push(pass) }
    }

    if not in_time.is_empty() { urgent.push(Request { file, passes: in_time }) }
    unhurried.push(Request { file, passes: others })
  }

  urgent.sort_by(request => mission.files[request.file].deadline else panic("it's urgent"))
  var requests = urgent
  requests.append(unhurried)
  requests.sort_by(request => -i128(mission.files[request.file].priority))
  requests
}

// Puts portions in a pass's booked slots, most important first. `waiting` has each file's runs.
fn fill(load: Load, requests: [Request], edit waiting: [List<Run>]) -> List<Run> {
  claim result.sum(run => run.count) <= load.slots

  var runs = List<Run>()
  shares = load.shares.entry_list().sorted_by(share => share.key)
  for done, share in shares {
    invariant runs.sum(run => run.count) == shares[..done].sum(each => each.value)

    runs.append(take_portions(edit waiting[requests[share.key].file], share.value))
  }

  runs
}

// Removes the next `count` portions from a list that has its next run last.
fn take_portions(edit waiting: List<Run>, count: Size) -> List<Run> {
  claim result.sum(run => run.count) == count

  var taken = List<Run>(), left = count
  while left > 0 {
    invariant taken.sum(run => run.count) + left == count

    next = waiting.pop() else panic("a file is booked no more slots than it asked for")
    part = min(left, next.count)
    taken.push(Run { ..next, count: part })
    if part < next.count {
      waiting.push(Run { ..next, first: next.first + part, count: next.count - part })
    }

    left -= part
  }

  taken
}

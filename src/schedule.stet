// Divides the portions that are still wanted among the passes.
import ./booking { Load, Request }
import ./mission { FileId, Mission, PassId }
import ./portions { Run }

// The window is long enough to send these portions at the pass's rate, even if all are full size.
pub spec fn fits(mission: Mission, pass: Int, runs: [Run]) -> Bool {
  window = mission.passes.get(pass) else return false
  runs.sum(run => run.count) * mission.portion_bytes
    <= (window.end - window.start) * window.bytes_per_second
}

// Returns the runs that each of the mission's passes should send, using none before `first_pass`.
// `wanted` has the runs of each file.
pub fn assign(mission: Mission, first_pass: PassId, wanted: [List<Run>]) -> List<List<Run>> {
  claim result.size == mission.passes.size
  claim every pass, runs in result { fits(mission, pass, runs) }
  claim every pass, runs in result { pass >= first_pass or runs.is_empty() }

  counts = wanted.map(runs => Size(portions.total(runs)))
  requests = ranked_requests(mission, first_pass, counts)
  slots = List.filled_by(mission.passes.size, pass => mission.slots(pass))
  var waiting = wanted.map(runs => runs.reversed()), assignments = List<List<Run>>()
  for pass, load in booking.share_out(requests, counts, slots) {
    assignments.push(if pass < first_pass { [] } else { fill(load, requests, edit waiting) })
  }

  assignments
}

// The deadline that the pass would meet for this file, even if its report is as slow as can be.
spec fn deadline_met(mission: Mission, file: FileId, pass: PassId) -> Int? {
  deadline = try (try mission.files.get(file)).deadline
  window = try mission.passes.get(pass)
  site = try mission.sites.get(window.station)
  if window.end + site.delay + site.jitter <= deadline { deadline } else { none }
}

spec fn urgency(mission: Mission, request: Request) -> Int? {
  deadline_met(mission, request.file, try request.passes.first())
}

// The request's passes all meet its file's deadline, or none of them does.
spec fn is_uniform(mission: Mission, request: Request) -> Bool {
  every pass in request.passes {
    deadline_met(mission, request.file, pass) == urgency(mission, request)
  }
}

spec fn is_by_file(requests: [Request]) -> Bool {
  every j in 0..requests.size {
    every i in 0..j { requests[i].file < requests[j].file }
  }
}

// Priority comes first, then the earliest deadline that can be met, and then the file's position.
spec fn outranks(mission: Mission, a: Request, b: Request) -> Bool {
  first = mission.files.get(a.file) else return false
  second = mission.files.get(b.file) else return false
  first.priority > second.priority
    or (first.priority == second.priority and is_more_urgent(mission, a, b))
}

spec fn is_more_urgent(mission: Mission, a: Request, b: Request) -> Bool {
  match (urgency(mission, a), urgency(mission, b)) {
    (some(due), some(other_due)) => due < other_due or (due == other_due and a.file < b.file)
    (some(_), none) => true
    (none, some(_)) => false
    (none, none) => a.file < b.file
  }
}

// Within a priority, deadlines that can be met come first. Data that will be late then competes
// like data that has no deadline, so that missing one doesn't leave an important file aboard for
// good.
fn ranked_requests(mission: Mission, first_pass: PassId, counts: [Size]) -> List<Request> {
  claim every j in 0..result.size {
    every i in 0..j { outranks(mission, result[i], result[j]) }
  }

  claim every request in result { is_uniform(mission, request) }

  var urgent = List<Request>(), unhurried = List<Request>()
  for file, log in mission.files {
    invariant every request in urgent {
      0 <= request.file < file
        and urgency(mission, request) is not none
        and is_uniform(mission, request)
    }

    invariant every request in unhurried {
      0 <= request.file < file
        and urgency(mission, request) is none
        and is_uniform(mission, request)
    }

    invariant is_by_file(urgent) and is_by_file(unhurried)

    if counts[file] == 0 { continue }
    var in_time = List<PassId>(), others = List<PassId>()
    for pass in first_pass..mission.passes.size {
      invariant every each in in_time { deadline_met(mission, file, each) is not none }

      if mission.passes[pass].start < log.recorded_at { continue }
      meets_deadline = log.deadline is not none and log.is_in_time(mission.report_due(pass))
      if meets_deadline { in_time.push(pass) } else { others.push(pass) }
    }

    if not in_time.is_empty() { urgent.push(Request { file, passes: in_time }) }
    unhurried.push(Request { file, passes: others })
  }

  urgent.sort_by(request => mission.files[request.file].deadline else panic("it's urgent"))
  var requests = urgent
  requests.append(unhurried)
  requests.sort_by(request => -i128(mission.files[request.file].priority))
  requests
}

// Puts portions in a pass's booked slots, most important first. `waiting` has each file's runs.
fn fill(load: Load, requests: [Request], edit waiting: [List<Run>]) -> List<Run> {
  claim result.sum(run => run.count) <= load.slots

  var runs = List<Run>()
  shares = load.shares.entry_list().sorted_by(share => share.key)
  for done, share in shares {
    invariant runs.sum(run => run.count) == shares[..done].sum(each => each.value)

    runs.append(take_portions(edit waiting[requests[share.key].file], share.value))
  }

  runs
}

// Removes the next `count` portions from a list that has its next run last.
fn take_portions(edit waiting: List<Run>, count: Size) -> List<Run> {
  claim result.sum(run => run.count) == count

  var taken = List<Run>(), left = count
  while left > 0 {
    invariant taken.sum(run => run.count) + left == count

    next = waiting.pop() else panic("a file is booked no more slots than it asked for")
    part = min(left, next.count)
    taken.push(Run { ..next, count: part })
    if part < next.count {
      waiting.push(Run { ..next, first: next.first + part, count: next.count - part })
    }

    left -= part
  }

  taken
}

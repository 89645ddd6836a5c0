// Divides the portions that are still wanted among the passes.
part proofs/schedule

import ./sharing { Load, Request }
import ./mission { FileId, Mission, PassId }
import ./portions { Portion, Run }

// The window is long enough to send these portions at the pass's rate, even if all are full size.
pub spec fn fits(mission: Mission, pass: Int, runs: [Run]) -> Bool {
  window = mission.passes.get(pass) else return false
  runs.sum(run => run.count) * mission.portion_bytes
    <= (window.end - window.start) * window.bytes_per_second
}

// The window is too short for one portion more.
spec fn is_full(mission: Mission, pass: Int, runs: [Run]) -> Bool {
  window = mission.passes.get(pass) else return false
  (runs.sum(run => run.count) + 1) * mission.portion_bytes
    > (window.end - window.start) * window.bytes_per_second
}

// The pass isn't before the first that's allowed or booked after `now`, and the file is recorded by
// the time that it opens.
pub spec fn can_carry(
  mission: Mission,
  first_pass: PassId,
  now: Int,
  pass: PassId,
  file: FileId,
) -> Bool {
  window = mission.passes.get(pass) else return false
  log = mission.files.get(file) else return false
  pass >= first_pass
    and not (window.booked_at is some(at) and now < at)
    and log.recorded_at <= window.start
}

// Every pass that could carry the file is full.
pub spec fn has_no_room(
  mission: Mission,
  first_pass: PassId,
  now: Int,
  assignments: [List<Run>],
  file: FileId,
) -> Bool {
  every pass in 0..mission.passes.size {
    not can_carry(mission, first_pass, now, pass, file)
      or (assignments.get(pass) is some(runs) and is_full(mission, pass, runs))
  }
}

pub spec fn times_assigned(assignments: [List<Run>], portion: Portion) -> Int {
  assignments.sum(runs => portions.copies(runs, portion))
}

// How many times a portion is listed among its own file's runs.
pub spec fn times_listed(by_file: [List<Run>], portion: Portion) -> Int {
  runs = by_file.get(portion.file) else return 0
  portions.copies(runs, portion)
}

pub spec fn is_filed(by_file: [List<Run>]) -> Bool {
  every file, runs in by_file {
    every run in runs { run.file == file }
  }
}

// Returns the runs that each of the mission's passes should send, using none before `first_pass`,
// and none that's booked after `now`. `wanted` has the runs of each file.
pub fn assign(
  mission: Mission,
  first_pass: PassId,
  now: Int,
  wanted: [List<Run>],
) -> List<List<Run>> {
  proved require wanted.size == mission.files.size and is_filed(wanted)
  claim result.size == mission.passes.size
  claim every pass, runs in result { fits(mission, pass, runs) }
  claim every pass, runs in result {
    every run in runs { can_carry(mission, first_pass, now, pass, run.file) }
  }

  // It assigns nothing but what's wanted, and all of that unless there's no room.
  claim every portion: Portion {
    times_assigned(result, portion) <= times_listed(wanted, portion)
  }

  claim every portion: Portion {
    times_assigned(result, portion) == times_listed(wanted, portion)
      or has_no_room(mission, first_pass, now, result, portion.file)
  }

  counts = wanted.map(runs => Size(portions.total(runs)))
  requests = ranked_requests(mission, first_pass, now, counts)
  slots = List.filled_by(mission.passes.size, pass => mission.slots(pass))
  var waiting = wanted.map(runs => runs.reversed()), assignments = List<List<Run>>()
  loads = sharing.share_out(requests, counts, slots)

  for pass, load in loads {
    invariant assignments.size == pass and waiting.size == wanted.size and is_filed(waiting)
    invariant every done, runs in assignments {
      runs.sum(run => run.count) + loads[done].room == slots[done]
    }

    invariant every done, runs in assignments {
      every run in runs { can_carry(mission, first_pass, now, done, run.file) }
    }

    invariant every portion: Portion {
      times_assigned(assignments, portion) + times_listed(waiting, portion)
        == times_listed(wanted, portion)
    }

    invariant every file, runs in waiting {
      runs.sum(run => run.count) + sharing.granted(loads[..pass], requests, file) == counts[file]
    }

    assignments.push(fill(load, requests, edit waiting))
  }

  prove every pass, runs in assignments { loads[pass].room > 0 or is_full(mission, pass, runs) }

  assignments
}

// Within a priority, deadlines that can be met come first. Data that will be late then competes
// like data that has no deadline, so that missing one doesn't leave an important file aboard for
// good.
fn ranked_requests(
  mission: Mission,
  first_pass: PassId,
  now: Int,
  counts: [Size],
) -> List<Request> {
  claim every j in 0..result.size {
    every i in 0..j { outranks(mission, result[i], result[j]) }
  }

  claim every request in result { is_uniform(mission, request) }

  // A file that wants anything asks for every pass that can carry it, and for no other.
  claim every request in result {
    every pass in request.passes { can_carry(mission, first_pass, now, pass, request.file) }
  }

  claim every file in 0..mission.files.size {
    every pass in 0..mission.passes.size {
      counts.get(file) == 0
        or not can_carry(mission, first_pass, now, pass, file)
        or is_requested(result, file, pass)
    }
  }

  var urgent = List<Request>(), unhurried = List<Request>()
  for file, log in mission.files {
    invariant every request in urgent {
      0 <= request.file < file
        and urgency(mission, request) is not none
        and is_uniform(mission, request)
    }

    invariant every request in unhurried {
      0 <= request.file < file
        and urgency(mission, request) is none
        and is_uniform(mission, request)
    }

    invariant is_by_file(urgent) and is_by_file(unhurried)
    invariant every request in urgent {
      every pass in request.passes { can_carry(mission, first_pass, now, pass, request.file) }
    }

    invariant every request in unhurried {
      every pass in request.passes { can_carry(mission, first_pass, now, pass, request.file) }
    }

    invariant every done in 0..file {
      every pass in 0..mission.passes.size {
        counts.get(done) == 0
          or not can_carry(mission, first_pass, now, pass, done)
          or is_requested(urgent, done, pass)
          or is_requested(unhurried, done, pass)
      }
    }

    if counts[file] == 0 { continue }
    var in_time = List<PassId>(), others = List<PassId>()
    for pass in first_pass..mission.passes.size {
      invariant every each in in_time { deadline_met(mission, file, each) is not none }
      invariant every each in 0..pass {
        not can_carry(mission, first_pass, now, each, file) or in_time.has(each) or others.has(each)
      }

      window = mission.passes[pass]
      if not window.is_known(now) or window.start < log.recorded_at { continue }
      meets_deadline = log.deadline is not none and log.is_in_time(mission.report_due(pass))
      if meets_deadline { in_time.push(pass) } else { others.push(pass) }
    }

    if not in_time.is_empty() { urgent.push(Request { file, passes: in_time }) }
    unhurried.push(Request { file, passes: others })
  }

  urgent.sort_by(request => mission.files[request.file].deadline else panic("it's urgent"))
  var requests = urgent
  requests.append(unhurried)
  requests.sort_by(request => -i128(mission.files[request.file].priority))
  requests
}

// Puts portions in a pass's granted slots, most important first. `waiting` has each file's runs.
fn fill(load: Load, requests: [Request], edit waiting: [List<Run>]) -> List<Run> {
  proved require is_filed(waiting)
  claim is_filed(waiting)
  claim result.sum(run => run.count) + load.room == load.slots
  claim every run in result {
    any rank, _ in load.shares { requests.get(rank)?.file == run.file }
  }

  claim every portion: Portion {
    portions.copies(result, portion) + times_listed(waiting, portion)
      == times_listed(old waiting, portion)
  }

  claim every file, runs in waiting {
    runs.sum(run => run.count) + sharing.held(load, requests, file)
      == (old waiting)[file].sum(run => run.count)
  }

  var runs = List<Run>()
  shares = load.shares.entry_list().sorted_by(share => share.key)
  for done, share in shares {
    invariant runs.sum(run => run.count) == shares[..done].sum(each => each.value)
    invariant is_filed(waiting)
    invariant every run in runs {
      any rank, _ in load.shares { requests.get(rank)?.file == run.file }
    }

    invariant every portion: Portion {
      portions.copies(runs, portion) + times_listed(waiting, portion)
        == times_listed(old waiting, portion)
    }

    invariant every file, left in waiting {
      left.sum(run => run.count)
          + shares[..done].sum(each => sharing.slots_for(file, requests, each.key, each.value))
        == (old waiting)[file].sum(run => run.count)
    }

    runs.append(take_portions(edit waiting[requests[share.key].file], share.value))
  }

  runs
}

// Removes the next `count` portions from a list that has its next run last.
fn take_portions(edit waiting: List<Run>, count: Size) -> List<Run> {
  claim result.sum(run => run.count) == count
  claim waiting.sum(run => run.count) + count == (old waiting).sum(run => run.count)
  claim every portion: Portion {
    portions.copies(result, portion) + portions.copies(waiting, portion)
      == portions.copies(old waiting, portion)
  }

  claim every file: FileId {
    if (old waiting).all(run => run.file == file) {
      result.all(run => run.file == file) and waiting.all(run => run.file == file)
    }
  }

  var taken = List<Run>(), left = count
  while left > 0 {
    invariant taken.sum(run => run.count) + left == count
    invariant waiting.sum(run => run.count) + count - left == (old waiting).sum(run => run.count)
    invariant every portion: Portion {
      portions.copies(taken, portion) + portions.copies(waiting, portion)
        == portions.copies(old waiting, portion)
    }

    next = waiting.pop() else panic("a file is granted no more slots than it asked for")
    part = min(left, next.count)
    taken.push(Run { ..next, count: part })
    if part < next.count {
      waiting.push(Run { ..next, first: next.first + part, count: next.count - part })
    }

    left -= part
  }

  taken
}

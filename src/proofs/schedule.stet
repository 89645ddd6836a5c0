// Terms for the claims about which passes each file asks for, and in what order.
part of schedule

// The deadline that the pass would meet for this file, even if its report is as slow as can be.
spec fn deadline_met(mission: Mission, file: FileId, pass: PassId) -> Int? {
  deadline = try (try mission.files.get(file)).deadline
  window = try mission.passes.get(pass)
  site = try mission.sites.get(window.station)
  if window.end + site.delay + site.jitter <= deadline { deadline } else { none }
}

spec fn urgency(mission: Mission, request: Request) -> Int? {
  deadline_met(mission, request.file, try request.passes.first())
}

// The request's passes all meet its file's deadline, or none of them does.
spec fn is_uniform(mission: Mission, request: Request) -> Bool {
  every pass in request.passes {
    deadline_met(mission, request.file, pass) == urgency(mission, request)
  }
}

spec fn is_requested(requests: [Request], file: FileId, pass: PassId) -> Bool {
  any request in requests { request.file == file and request.passes.has(pass) }
}

spec fn is_by_file(requests: [Request]) -> Bool {
  every j in 0..requests.size {
    every i in 0..j { requests[i].file < requests[j].file }
  }
}

// Priority comes first, then the earliest deadline that can be met, and then the file's position.
spec fn outranks(mission: Mission, a: Request, b: Request) -> Bool {
  first = mission.files.get(a.file) else return false
  second = mission.files.get(b.file) else return false
  first.priority > second.priority
    or (first.priority == second.priority and is_more_urgent(mission, a, b))
}

spec fn is_more_urgent(mission: Mission, a: Request, b: Request) -> Bool {
  match (urgency(mission, a), urgency(mission, b)) {
    (some(due), some(other_due)) => due < other_due or (due == other_due and a.file < b.file)
    (some(_), none) => true
    (none, some(_)) => false
    (none, none) => a.file < b.file
  }
}

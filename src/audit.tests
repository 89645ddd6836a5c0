// A slow model of what the planner should know, which judges its plans by the rules in NOTES.md.
// It works everything out afresh from the messages, and shares none of the planner's code.
import ./messages { Plan, Report }
import ./mission { FileId, Mission, PassId }
import ./portions { Portion, Run }
import ./reserves { Reserve }

// The plans that the planner has made, and the reports that have reached it.
pub data Audit { mission: Mission, plans: List<Plan> = [], reports: List<Report> = [] }

// Checks the next plan against all that came before it.
pub fn Audit.check(edit self, plan: Plan) {
  expect plan.number == @plans.size + 1
  expect @mission.passes[plan.carrier].has_uplink
  expect plan.made_at + @slowest(plan.carrier) <= @mission.passes[plan.carrier].start
  usual_time = @mission.passes[plan.carrier].start - @slowest(plan.carrier) - 30
  expect plan.made_at == max(usual_time, @known_from(plan.carrier))
  expect Set.of(plan.reserves) == Set.of(@latest_reserves(plan.made_at))
  expect Set.of(plan.reserves).size == plan.reserves.size

  var left_out = @needed(plan.carrier, plan.made_at)
  for pass, runs in plan.assignments {
    expect @room(plan, pass) >= 0
    for portion in listed(runs) {
      expect left_out.swap_remove(portion)  // It's needed, and this is its only place in the plan.
      expect @can_carry(plan, pass, portion.file)
    }

    expect runs.all(run => not @waits_needlessly(plan, run.file, pass))
  }

  for portion in left_out {
    for pass, runs in plan.assignments {
      if not @can_carry(plan, pass, portion.file) { continue }
      expect @room(plan, pass) == 0
      expect runs.all(run => not @beats(portion.file, run.file, pass))
    }
  }

  @plans.push(plan)
}

fn Audit.latest_reserves(self, now: Int) -> List<Reserve> {
  first = @mission.reserves.filter(reserve => reserve.ordered_at is none)
  orders = @mission.reserves.filter(reserve => reserve.ordered_at is some(at) and at <= now)
  var latest = List<Reserve>()
  for reserve in first + orders.sorted_by(order => order.ordered_at else 0) {
    latest.retain(earlier => earlier.priority != reserve.priority)
    latest.push(reserve)
  }

  latest
}

// The portions that aren't stored, reported as not kept, or still expected from a pass before the
// carrier.
fn Audit.needed(self, carrier: PassId, now: Int) -> Set<Portion> {
  var settled = List<Portion>(), needed = Set<Portion>()
  for report in @reports {
    settled.extend(report.frames.map(frame => frame.portion))
    if report.status is some(status) { settled.extend(listed(status.not_kept)) }
  }

  for pass in 0..carrier {
    if now < @known_from(pass) { continue }
    if @reports.any(report => report.pass == pass) or now > @report_due(pass) { continue }
    plan = @plans.last_where(each => each.carrier <= pass and not @has_missed(each)) else continue
    settled.extend(listed(plan.assignments[pass]))
  }

  for file, log in @mission.files {
    needed.extend(listed([
      Run { file, first: 0, count: log.bytes.ceil_div(@mission.portion_bytes) },
    ]))
  }

  needed.difference(Set.of(settled))
}

fn Audit.has_missed(self, plan: Plan) -> Bool {
  if @reports.any(report => report.status?.plan == plan.number) { return false }
  @reports.any(report => match report.status {
    some(status) => report.pass >= plan.carrier and (status.plan else 0) < plan.number
    none => report.pass == plan.carrier
  })
}

// An earlier pass has room for the file, and would do as well by its deadline.
fn Audit.waits_needlessly(self, plan: Plan, file: FileId, pass: PassId) -> Bool {
  List.filled_by(pass, earlier => earlier).any(earlier => {
    @can_carry(plan, earlier, file)
      and @room(plan, earlier) > 0
      and @standing(file, earlier) <= @standing(file, pass)
  })
}

// Whether `file` has the better right to a slot in this pass.
fn Audit.beats(self, file: FileId, rival: FileId, pass: PassId) -> Bool {
  @standing(file, pass) < @standing(rival, pass)
}

fn Audit.standing(self, file: FileId, pass: PassId) -> (Int, Int, FileId) {
  log = @mission.files[file]
  deadline = if log.deadline is some(due) and @report_due(pass) <= due {
    due
  } else {
    Int.max_value()
  }

  (-log.priority, deadline, file)
}

fn Audit.can_carry(self, plan: Plan, pass: PassId, file: FileId) -> Bool {
  pass >= plan.carrier
    and @known_from(pass) <= plan.made_at
    and @mission.files[file].recorded_at <= @mission.passes[pass].start
}

fn Audit.known_from(self, pass: PassId) -> Int { @mission.passes[pass].booked_at else 0 }

fn Audit.room(self, plan: Plan, pass: PassId) -> Int {
  window = @mission.passes[pass]
  bytes = (window.end - window.start) * window.bytes_per_second
  bytes / @mission.portion_bytes - listed(plan.assignments[pass]).size
}

fn Audit.report_due(self, pass: PassId) -> Int { @mission.passes[pass].end + @slowest(pass) }

fn Audit.slowest(self, pass: PassId) -> Int {
  site = @mission.sites[@mission.passes[pass].station]
  site.delay + site.jitter
}

fn listed(runs: [Run]) -> List<Portion> {
  var found = List<Portion>()
  for run in runs {
    for index in run.first..run.first + run.count { found.push(Portion { file: run.file, index }) }
  }

  found
}

// The planner's rules. It stores what the stations report, and makes a new plan for each uplink. It
// knows the mission, but learns of weather and failures only from reports, or from their absence.
// The numbered rules are those of NOTES.md.
import ./archive { Archive }
import ./issued { Issued }
import ./messages { Command, Plan, Report }
import ./mission { Mission, PassId, Seconds }
import ./portions { Portion, Run }
import ./reserves
import ./schedule

// A command is sent this many seconds before its cutoff, more than once in case a copy is lost.
const send_leads = [30, 15, 0]

// Even on its link's slowest day, the plan reaches a station before an uplink there, and that
// uplink opens no later than any pass that the plan gives work.
pub spec fn can_arrive_first(mission: Mission, plan: Plan) -> Bool {
  carrier = mission.passes.get(plan.carrier) else return false
  site = mission.sites.get(carrier.station) else return false
  carrier.has_uplink
    and plan.made_at + site.delay + site.jitter <= carrier.start
    and every pass, runs in plan.assignments {
      runs.is_empty()
        or (mission.passes.get(pass) is some(window)
          and pass >= plan.carrier
          and window.start >= carrier.start)
    }
}

pub spec fn fits_every_window(mission: Mission, plan: Plan) -> Bool {
  every pass, runs in plan.assignments { schedule.fits(mission, pass, runs) }
}

// The pass is in the mission, and was known from the start or is booked by this time.
spec fn is_booked(mission: Mission, pass: PassId, time: Int) -> Bool {
  window = mission.passes.get(pass) else return false
  (window.booked_at else time) <= time
}

// The pass that takes the plan up was booked by the time that it was made, as was each that has
// work.
spec fn uses_only_booked(mission: Mission, plan: Plan) -> Bool {
  is_booked(mission, plan.carrier, plan.made_at) and every pass, runs in plan.assignments {
    runs.is_empty() or is_booked(mission, pass, plan.made_at)
  }
}

pub type Planner {
  mission: Mission,
  pub readonly archive: Archive = Archive.new(),
  history: List<Issued> = [],
  reported: Set<PassId> = Set(),
  not_kept: Set<Run> = Set(),  // What the satellite says that it lost or turned away.
}
  claim every entry in @history { uses_only_booked(@mission, entry.plan) }

// The planner has no reason yet to doubt that this pass is bringing the portion down.
spec fn Planner.expects(self, portion: Portion, pass: PassId, now: Int) -> Bool {
  window = @mission.passes.get(pass) else return false
  site = @mission.sites.get(window.station) else return false
  plan = issued.plan_expected_in(@history, pass) else return false
  not @reported.has(pass)
    and now <= window.end + site.delay + site.jitter
    and plan.assignments.get(pass) is some(runs)
    and portions.covers(runs, portion)
}

// The portion is part of a log, and isn't stored, reported as not kept, or expected before
// `carrier`.
spec fn Planner.needs(self, portion: Portion, carrier: PassId, now: Int) -> Bool {
  log = @mission.files.get(portion.file) else return false
  0 <= portion.index < log.bytes.ceil_div(@mission.portion_bytes)
    and not @archive.portions.has(portion)
    and not portions.covers(@not_kept.keys(), portion)
    and not any pass in 0..carrier { @expects(portion, pass, now) }
}

pub fn Planner.new(mission: Mission) -> Planner { Planner { mission } }

// When to send a pass its command. The plan is made at the first of these times, which is late so
// that it can use the most reports. None comes before the pass is booked. There are none at all if
// the pass can't be given instructions by then, since no plan may depend on a command that's late.
pub fn send_times(mission: Mission, pass: PassId) -> List<Int> {
  require 0 <= pass < mission.passes.size
  claim every at in result {
    is_booked(mission, pass, at) and mission.can_instruct(pass, at)
  }

  // An uplink goes without a plan only if there's no second at which it could be given one.
  claim every at: Seconds { not result.is_empty() or not mission.can_instruct(pass, at) }

  earliest = mission.passes[pass].booked_at else 0  // The run begins at 0.
  if not mission.can_instruct(pass, earliest) { return [] }
  send_leads.map(lead => max(mission.cutoff(pass) - lead, earliest))
}

// Stores a report's frames, and returns the portions that were new, or none if it's a repeat.
pub fn Planner.hear_report(edit self, report: Report, now: Int) -> List<Portion>? {
  claim every portion, kept in old @archive.portions { @archive.portions.get(portion) == kept }

  // The station drops its copy once it's acknowledged, so all of it has to be stored.
  claim (old @reported).has(report.pass)
    or every frame in report.frames { @archive.portions.has(frame.portion) }

  // The archive gains only the report's frames, with their own bytes and the time that they came.
  claim every portion, kept in @archive.portions {
    (old @archive.portions).has(portion)
      or (kept.at == now and any frame in report.frames {
        frame.portion == portion and frame.payload == kept.payload
      })
  }

  // A repeat changes nothing, and no other report is taken for one.
  claim (result is none) == (old @reported).has(report.pass)
  claim if result is none { identical(self, old self) }
  claim every pass: PassId {
    @reported.has(pass) == (pass == report.pass or (old @reported).has(pass))
  }

  // What's known of each plan's delivery is brought up to date.
  claim @history.size == old @history.size
  claim result is none or every at, entry in old @history {
    identical(@history[at], Issued {
      ..entry,
      delivery: issued.delivery_after(entry, report.pass, report.status),
    })
  }

  // What's reported as not kept stays known, however old this report is.
  claim result is none or every run: Run {
    @not_kept.has(run)
      == ((old @not_kept).has(run) or (report.status is some(status) and status.not_kept.has(run)))
  }

  if @reported.has(report.pass) { return none }
  @reported.add(report.pass)
  for edit entry in @history { entry.learn(report.pass, report.status) }
  if report.status is some(status) { @not_kept.extend(status.not_kept) }

  var stored = List<Portion>()
  for frame in report.frames {
    if @archive.store(frame.portion, frame.payload, now) { stored.push(frame.portion) }
  }

  stored
}

// Plans every known pass from `carrier` on. That pass has to be able to take the plan up.
pub fn Planner.revise(edit self, carrier: PassId, now: Int) -> Command {
  require 0 <= carrier < @mission.passes.size and @mission.can_instruct(carrier, now)
  claim result.plan.made_at == now and result.plan.carrier == carrier

  // Rule 1: there are receipts only for what's archived.
  claim result.is_backed_by(@archive)

  // Rule 2: no pass is assigned more than its window can carry.
  claim fits_every_window(@mission, result.plan)

  // Rule 3: the plan can go up before any pass that it gives work.
  claim can_arrive_first(@mission, result.plan)

  // Rule 7: it has each portion that's needed once, unless there's no room, and has no other.
  claim every portion: Portion {
    match schedule.times_assigned(result.plan.assignments, portion) {
      0 => not (old self).needs(portion, carrier, now)
        or schedule.has_no_room(@mission, carrier, now, result.plan.assignments, portion.file)
      1 => (old self).needs(portion, carrier, now)
      else => false
    }
  }

  // Rule 9: no pass is given the same portion twice.
  claim result.plan.has_no_repeats()

  // Rule 11: it has the orders that have been given, and none that's still to come.
  claim reserves.are_latest(result.plan.reserves, @mission.reserves, now)

  // Rule 12: it neither uses nor counts on a pass that's still to be booked, unless time has gone
  // backward.
  claim uses_only_booked(@mission, result.plan)
  claim if (old @history).all(entry => entry.plan.made_at <= now) {
    every pass in 0..carrier {
      every portion: Portion {
        not (old self).expects(portion, pass, now) or is_booked(@mission, pass, now)
      }
    }
  }

  // No file goes in a pass that can't carry it, such as one that opens before it's recorded.
  claim every pass, runs in result.plan.assignments {
    every run in runs { schedule.can_carry(@mission, carrier, now, pass, run.file) }
  }

  // It's remembered as the newest plan, and nothing else that the planner knows changes.
  claim result.plan.number == @history.size
  claim @history
    == old @history + [Issued { plan: result.plan, receipt_count: @archive.receipts.size }]
  claim identical(self, Planner { ..old self, history: @history })

  assignments = schedule.assign(@mission, carrier, now, @wanted(carrier, now))
  plan = Frozen.of(Plan {
    number: @history.size + 1,
    made_at: now,
    carrier,
    assignments,
    reserves: reserves.latest(@mission.reserves, now),
  })

  @history.push(Issued { plan, receipt_count: @archive.receipts.size })
  Command { plan, receipts: @archive.receipts[issued.receipts_delivered(@history)..] }
}

// The planner stops counting on a pass whose report should have come by now.
pub fn Planner.is_overdue(self, pass: PassId, now: Int) -> Bool {
  not @reported.has(pass) and now > @mission.report_due(pass)
}

// Each file's portions that aren't stored, reported as not kept, or expected from an earlier pass.
fn Planner.wanted(self, carrier: PassId, now: Int) -> List<List<Run>> {
  claim result.size == @mission.files.size and schedule.is_filed(result)
  claim every portion: Portion {
    schedule.times_listed(result, portion) == if @needs(portion, carrier, now) { 1 } else { 0 }
  }

  var is_wanted =
    List.filled_by(@mission.files.size, file => List.filled(@mission.portion_count(file), true))
  for done, receipt in @archive.receipts {
    invariant every file, flags in is_wanted {
      every index, flag in flags {
        flag
          == not any each in @archive.receipts[..done] { each.portion() == Portion { file, index } }
      }
    }

    is_wanted[receipt.portion().file][receipt.portion().index] = false
  }

  unwanted = @not_kept.keys() + @expected_before(carrier, now)
  for done, run in unwanted {
    invariant every file, flags in is_wanted {
      every index, flag in flags {
        flag
          == not (@archive.portions.has(Portion { file, index })
            or portions.covers(unwanted[..done], Portion { file, index }))
      }
    }

    is_wanted[run.file][run.first..run.first + run.count].fill(false)
  }

  List.filled_by(
    is_wanted.size,
    file => portions.runs_where(file, is_wanted[file].size, index => is_wanted[file][index]),
  )
}

fn Planner.expected_before(self, carrier: PassId, now: Int) -> List<Run> {
  claim every portion: Portion {
    portions.covers(result, portion) == any pass in 0..carrier { @expects(portion, pass, now) }
  }

  var expected = List<Run>()
  for pass in 0..carrier {
    if @reported.has(pass) or @is_overdue(pass, now) { continue }
    plan = issued.plan_expected_in(@history, pass) else continue
    expected.extend(plan.assignments[pass])
  }

  expected
}

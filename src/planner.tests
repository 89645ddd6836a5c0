import sim
import tasks
import ./messages { Frame, Status }
import ./mission { Pass }
import ./samples { downlink, log_of, mission_of, run, uplink }

// A planner for one log of ten portions, which has sent plan 1 to the first pass.
fn started(passes: [Pass]) -> Planner {
  var planner = Planner(mission_of([log_of(10)], passes))
  _ = planner.revise(0, 0)
  planner
}

fn Planner.assigns(edit self, carrier: PassId, now: Int) -> List<Run> {
  @revise(carrier, now).plan.assignments[carrier]
}

fn Planner.releases(edit self, carrier: PassId, now: Int) -> List<Run> {
  command = @revise(carrier, now)
  portions.runs_of(command.receipts.map(receipt => receipt.portion()))
}

// Whether asking for this plan breaks what `revise` requires.
fn refuses(mission: Mission, carrier: PassId, now: Int) -> Bool {
  tasks.isolated(() => { _ = Planner(mission).revise(carrier, now) }) catch _ { return true }
  false
}

fn report(pass: PassId, plan: Int, caught: [Run]) -> Report {
  Report {
    pass,
    status: Status { plan },
    frames: portions.expand(caught).map(portion => Frame(portion, portions.payload_of([0]))),
  }
}

test "there's no plan for a pass that has no uplink, or that it couldn't reach" {
  mission = mission_of(
    [log_of(1)],
    [uplink(25), downlink(100), uplink(249, station: 1), uplink(300, station: 1)],
  )
  expect [0, 1, 2, 3].map(pass => send_times(mission, pass)) == [[0, 5, 20], [], [], [20, 35, 50]]
  sim.allow_panics(3)
  expect refuses(mission, 1, 0) and refuses(mission, 2, 0) and refuses(mission, 3, 51)
  expect Planner(mission).revise(3, 50).plan.assignments == [[], [], [], [run(0, 0, 1)]]
}

test "sends that would come before a booking are at the booking, unless that's too late" {
  // A command takes 200 to 250 seconds, so the last moment that's sure to be in time is 750.
  (booked_at, expected): (Int, List<Int>) = each(
    (720, [720, 735, 750]),
    (721, [721, 735, 750]),
    (740, [740, 740, 750]),
    (750, [750, 750, 750]),
    (751, []),
    (1000, []),
  )
  mission = mission_of([log_of(1)], [Pass { ..uplink(1000, station: 1), booked_at }])
  expect send_times(mission, 0) == expected
  sim.allow_panics(1)
  expect refuses(mission, 0, booked_at - 1)
}

test "a portion that a station missed moves to a later pass" {
  var planner = started([uplink(100), uplink(1000, station: 1)])
  expect planner.hear_report(report(0, 1, [run(0, 1, 1)]), 115) == [Portion { file: 0, index: 1 }]
  expect planner.hear_report(report(0, 1, [run(0, 1, 1)]), 116) is none
  expect planner.assigns(1, 720) == [run(0, 0, 1), run(0, 2, 1)]
}

test "a pass is counted on until its report is overdue" {
  var patient = started([uplink(300, station: 1), uplink(1000)])
  var impatient = copy patient
  expect patient.assigns(1, 560) == [run(0, 2, 2)]
  expect impatient.assigns(1, 561) == [run(0, 0, 2)]
}

test "after a failed uplink, it counts on what the older plan says" {
  var planner = started([uplink(100), uplink(200), downlink(390), uplink(400)])
  _ = planner.hear_report(report(0, 1, []), 115)
  expect planner.assigns(1, 165) == [run(0, 0, 2)]
  _ = planner.hear_report(report(1, 1, []), 215)

  // Pass 2 will send portions 4 and 5 by plan 1, and not 2 and 3 by plan 2.
  expect planner.wanted(3, 365) == [[run(0, 0, 4), run(0, 6, 4)]]
}

test "receipts are repeated until a command that had them is known to be aboard" {
  var planner = started([uplink(100), uplink(200), uplink(300), uplink(400)])
  _ = planner.hear_report(report(0, 1, [run(0, 0, 2)]), 115)
  expect planner.releases(1, 165) == [run(0, 0, 2)]
  _ = planner.hear_report(report(1, 1, [run(0, 2, 1)]), 215)
  expect planner.releases(2, 265) == [run(0, 0, 3)]
  _ = planner.hear_report(report(2, 3, [run(0, 3, 2)]), 315)
  expect planner.releases(3, 365) == [run(0, 3, 2)]
}

test "it stops asking for what the recorder had no room for" {
  var planner = started([uplink(100), uplink(200)])
  _ = planner.hear_report(
    Report { pass: 0, status: Status { plan: 1, not_kept: [run(0, 1, 9)] } },
    115,
  )
  expect planner.assigns(1, 165) == [run(0, 0, 1)]
}

test "an old report that comes late doesn't bring back what the recorder didn't keep" {
  var planner = started([uplink(300, station: 1), downlink(400), uplink(700)])
  _ = planner.hear_report(
    Report { pass: 1, status: Status { plan: 1, not_kept: [run(0, 1, 9)] } },
    415,
  )
  _ = planner.hear_report(report(0, 1, []), 560)
  expect planner.assigns(2, 665) == [run(0, 0, 1)]
}

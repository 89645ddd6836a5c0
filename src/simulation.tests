// Checks the rules in NOTES.md on whole runs.
import random
import ./audit { Audit }
import ./faults { Conditions, Fault }
import ./messages { Plan }
import ./mission { LogFile, Pass }
import ./portions { Run }
import ./replay
import ./samples {
  Kind, booked_scenario, downlink, link_cut, log_of, mission_of, outcome_of, radio_off,
  random_scenario, scenario_of, uplink,
}

fn Outcome.contacts(self) -> List<Contact> {
  @journal.filter_map(entry => if entry.event is :contact(contact) { contact } else { none })
}

fn Contact.slots_used(self) -> List<Int> {
  @stretches.flat_map(
    stretch => List.filled_by(portions.total(stretch.runs), i => stretch.first_slot + i)
  )
}

// The journal, with each pass moved to the second in which its command acted.
fn Outcome.in_order_of_effect(self) -> List<Entry> {
  @journal.sorted_by(entry => {
    :contact(contact) = entry.event else return (entry.at, 0)
    (if contact.uplink is :delivered(heard) | :overtaken(heard) { heard.at } else { entry.at }, 1)
  })
}

// Goes through the agenda as `run` does, but leaves it to `handle` to perform each action.
fn World.run_by(edit self, handle: fn(edit World, Action)) {
  while @agenda.pop(is_sooner) is some(next) {
    @now = next.at
    handle(edit self, next.action)
  }
}

fn four_portions(passes: [Pass]) -> Mission { mission_of([log_of(4)], passes) }

fn Outcome.indexes_sent(self) -> List<List<Int>> {
  @contacts().map(contact => portions.expand(contact.sent()).map(portion => portion.index))
}

test "a spoiled pass's portions move to the next station that can be told in time" {
  passes = [
    uplink(100),
    downlink(200),
    downlink(300),
    uplink(400, station: 1),
    uplink(600, station: 1),
  ]
  outcome = outcome_of(four_portions(passes), [
    Fault { trouble: each(:weather(100), :equipment), start: 200, end: 210 },
  ])
  expect outcome.indexes_sent() == [[0, 1], [2, 3], [], [], [2, 3]]
  expect outcome.archive.portions.size == 4
}

test "a report that's held up causes duplicates, and frees nothing" {
  outcome = outcome_of(four_portions([uplink(100), uplink(600, station: 1)]), [link_cut(101, 900)])
  expect outcome.indexes_sent() == [[0, 1], [0, 1]]
  expect outcome.satellite.used == 40
}

test "a plan uses a report that comes in the same second, but not one that comes in the next" {
  (start, expected): (Int, List<Int>) = each((150, [0, 1]), (149, [2, 3]))
  outcome = outcome_of(four_portions([uplink(100), uplink(start)]), [radio_off(101, 110)])
  expect outcome.indexes_sent() == [[0, 1], expected]
}

test "a command is tried in each second of its pass, 900 times at most" {
  (end, clear_at, expected) = each(
    (110, 101, Uplink.delivered(Heard { plan: 1, at: 101 })),
    (110, 109, Uplink.delivered(Heard { plan: 1, at: 109 })),
    (110, 110, Uplink.spoiled(1)),
    (2000, 999, Uplink.delivered(Heard { plan: 1, at: 999 })),
    (2000, 1000, Uplink.spoiled(1)),
  )
  outcome = outcome_of(four_portions([Pass { ..uplink(100), end }]), [radio_off(100, clear_at)])
  expect outcome.contacts()[0].uplink == expected
}

test "a command that reaches the station after its pass opens isn't tried" {
  var world = World(scenario_of(four_portions([uplink(100)]), [radio_off(100, 105)]), 1)
  world.run_by((edit running, action) => {
    if action is :deliver(_, :command(_)) and running.now <= 100 {
      running.schedule(101, action)  // No simulated link is this late by itself.
    } else {
      running.perform(action)
    }
  })

  expect world.satellite.status().plan is none
}

test "an uplink that's booked too late for its command gets no plan, but can follow another's" {
  // The far station's command would have to leave by 350. The second plan is made at 465.
  passes = [
    Pass { ..uplink(100), end: 101 },
    uplink(500),
    Pass { ..uplink(600, station: 1), booked_at: each(351, 400, 401, 465) },
  ]
  outcome = outcome_of(four_portions(passes))
  expect outcome.journal.count(entry => entry.event is :planned(_, _)) == 2
  expect outcome.contacts()[2].uplink == :no_command
  expect outcome.indexes_sent() == [[], [0, 1], [2, 3]]
}

test "a log that makes way for others goes in an idle pass, and is freed before the recorder fills" {
  files = [
    LogFile { ..log_of(1), priority: 1 },  // This one makes way.
    LogFile { ..log_of(1), priority: 2, deadline: 315 },
    LogFile { ..log_of(1), priority: 2, recorded_at: 300 },
    LogFile { ..log_of(1), deadline: 115 },
    LogFile { ..log_of(1), recorded_at: 300, deadline: 315 },
    LogFile { ..log_of(5), recorded_at: 9100 },
  ]
  passes = [uplink(100), downlink(200, station: 1), downlink(300), uplink(9000)]
  outcome = outcome_of(Mission { ..mission_of(files, passes), recorder_bytes: 50 })
  expect outcome.satellite.cut_short.is_empty()
  expect outcome.contacts().map(contact => contact.sent().map(sent => sent.file))
    == [[1, 3], [0], [2, 4], []]
}

test "each recorded portion is always aboard or archived, with its own bytes" {
  kind = each(Kind.all)
  for seed in 0..1000 {
    scenario = kind.scenario(seed)
    outcome = run(scenario, seed)
    var aboard = Set<Portion>(), archived = Set<Portion>()
    for entry in outcome.in_order_of_effect() {
      match entry.event {
        :recorded(file, intake) =>
          aboard.extend(portions.expand([Run { file, first: 0, count: intake.kept }]))
        :reported(_, stored) => archived.extend(portions.expand(stored))
        :contact(contact) => for portion in portions.expand(contact.freed()) {
          expect archived.has(portion) and scenario.mission.passes[contact.pass].has_uplink
          expect aboard.swap_remove(portion)
        }
        :booked(_) | :planned(_, _) => {}
      }

      used = aboard.keys().sum(portion => scenario.logs[portion.file][portion.index].size)
      expect used <= outcome.readings.peak_used <= scenario.mission.recorder_bytes
    }

    expect Set.of(outcome.satellite.recorder.keys()) == aboard
    expect Set.of(outcome.archive.portions.keys()) == archived
    for portion, stored in outcome.archive.portions {
      expect stored.payload == scenario.logs[portion.file][portion.index]
    }

    // Whatever a station caught gets to the archive in the end.
    expect Set.of(outcome.contacts().flat_map(contact => portions.expand(contact.caught)))
      == archived
  }
}

// Runs a scenario, and has the model judge each plan as it's made.
fn audited(scenario: Scenario, seed: Int) -> Audit {
  var world = World(scenario, seed), audit = Audit { mission: scenario.mission }
  world.run_by((edit running, action) => {
    running.perform(action)
    if action is :deliver(_, :report(report)) { audit.reports.push(report.value) }
    if action is :revise(_) {
      some(:planned(plan, _)) = running.journal.last()?.event else panic("a plan is noted")
      audit.check(plan)
    }
  })

  audit
}

test "each plan has all that's known to be unreceived, as far as there's room, and nothing else" {
  kind = each(Kind.all)
  for seed in 0..1000 {
    scenario = kind.scenario(seed)
    carriers = audited(scenario, seed).plans.map(plan => plan.carrier)
    for pass, window in scenario.mission.passes {
      site = scenario.mission.sites[window.station]
      surely_there_at = (window.booked_at else 0) + site.delay + site.jitter
      is_reachable = window.has_uplink and surely_there_at <= window.start
      expect carriers.count(carrier => carrier == pass) == if is_reachable { 1 } else { 0 }
    }
  }
}

fn Outcome.plans_before(self, time: Int) -> List<Plan> {
  @journal.filter_map(entry => {
    if entry.event is :planned(plan, _) and entry.at < time { plan.value } else { none }
  })
}

test "until a pass is booked, the plans are those of a run that doesn't have it" {
  for seed in 0..300 {
    scenario = booked_scenario(seed)
    outcome = run(scenario, seed)
    for extra, window in scenario.mission.passes {
      booked_at = window.booked_at else continue
      passes = scenario.mission.passes[..extra] + scenario.mission.passes[extra + 1..]
      without = Scenario { ..scenario, mission: Mission { ..scenario.mission, passes } }
      var expected = run(without, seed).plans_before(booked_at)
      for edit plan in expected {
        plan.assignments.insert(extra, [])
        if plan.carrier >= extra { plan.carrier += 1 }
      }

      expect outcome.plans_before(booked_at) == expected
    }
  }
}

test "a pass that opened before a late command doesn't make the planner forget that it's aboard" {
  // The second pass reports that it had no plan, just after the first has reported plan 1.
  passes = [uplink(100), downlink(102), downlink(290), uplink(300), downlink(400), downlink(500)]
  scenario = scenario_of(mission_of([log_of(6)], passes), [radio_off(100, 104)])
  expect audited(scenario, 1).plans.size == 2
  expect run(scenario, 1).indexes_sent() == [[0], [], [4, 5], [1, 2], [3], []]
}

// Whether a station hears the status in a pass from 200 to 215, whose frames end at 205 and 210.
fn hears_status(faults: [Fault]) -> Bool {
  scenario = scenario_of(four_portions([uplink(100), Pass { ..downlink(200), end: 215 }]), faults)
  audited(scenario, 1).reports[1].status is not none
}

test "the status is heard in a pass's first second, in its last, or with any frame" {
  expect hears_status([radio_off(201, 215)])
  expect hears_status([radio_off(200, 214)])
  expect hears_status([radio_off(200, 205), radio_off(210, 215)])
  expect not hears_status([radio_off(200, 206), radio_off(210, 215)])
}

test "a report has the last status that its station heard" {
  // The second pass has two frames in its first second, and the other two in the next.
  passes = [Pass { ..uplink(100), end: 101 }, Pass { ..uplink(200), bytes_per_second: 20 }]
  scenario = scenario_of(four_portions(passes), [
    Fault { trouble: :weather(50), start: 200, end: 202 },
    radio_off(202, 210),
  ])
  var seen = Set<(Int?, Int?)>()  // The plans of the last frame that was caught, and of the report.
  for seed in 0..1000 {
    contact = run(scenario, seed).contacts()[1]
    if contact.uplink is not :delivered(Heard { plan: 2, at: 201, .. }) { continue }
    last =
      portions.expand(contact.caught).last().map(portion => if portion.index < 2 { 1 } else { 2 })
    seen.add((last, audited(scenario, seed).reports[1].status?.plan))
  }

  // With no frame, it depends on the luck of the first second's status.
  expect seen == Set.of([(some(2), some(2)), (some(1), some(1)), (none, some(1)), (none, none)])
}

test "each pass goes as a second-by-second model says" {
  kind = each(Kind.patchy, Kind.reserved, Kind.booked)
  for seed in 0..1000 {
    scenario = kind.scenario(seed)
    var world = World(scenario, seed)
    var held = Map<PassId, Command>()
    var reports = Map<PassId, Report>()
    while world.agenda.pop(is_sooner) is some(next) {
      world.now = next.at
      world.perform(next.action)
      if next.action is :deliver(pass, :command(command)) { held[pass] = command.value }
      if next.action is :deliver(pass, :report(report)) { reports[pass] = report.value }
    }

    expect world.journal.map(entry => entry.at).is_sorted()
    entries = world.journal.filter(entry => entry.event is :contact(_))
    expect entries.map(entry => entry.at)
      == scenario.mission.passes.map(window => Int(window.start))
    model = replay.play(scenario, held)
    expect world.satellite.status().not_kept == model.not_kept
    expect world.satellite.cut_short == model.cut_short
    expect world.readings.peak_held == model.peaks
    expect world.readings.in_force_from == model.orders_heard
    for pass, flight in model.flights {
      :contact(contact) = entries[pass].event else panic("only contacts were kept")
      expect contact.pass == pass
        and contact.uplink == flight.uplink
        and contact.plan == flight.plan
      expect contact.slots_used() == flight.slots.map(slot => slot.number)
      expect portions.expand(contact.sent()) == flight.slots.map(slot => slot.portion)
      expect portions.expand(contact.caught)
        == flight.slots.filter(slot => slot.is_caught).map(slot => slot.portion)
      expect reports[pass].status == flight.reported_status()
    }
  }
}

test "no pass sends more than its window can carry, or the same portion twice" {
  kind = each(Kind.all)
  for seed in 0..1000 {
    scenario = kind.scenario(seed)
    for contact in run(scenario, seed).contacts() {
      window = scenario.mission.passes[contact.pass]
      sent = portions.expand(contact.sent())
      expect sent.size * scenario.mission.portion_bytes
        <= (window.end - window.start) * window.bytes_per_second
      expect Set.of(sent).size == sent.size
    }
  }
}

test "an uplink frees all that was archived when its plan was made" {
  for seed in 0..1000 {
    var unfreed = Set<Portion>(), owed = Map<PassId, Set<Portion>>()
    for entry in run(random_scenario(seed), seed).in_order_of_effect() {
      match entry.event {
        :reported(_, stored) => unfreed.extend(portions.expand(stored))
        :planned(plan, _) => owed[plan.carrier] = unfreed
        :contact(contact) => if contact.uplink is :delivered(_) | :overtaken(_) {
          freed = Set.of(portions.expand(contact.freed()))
          expect freed == owed[contact.pass].intersection(unfreed)
          unfreed = unfreed.difference(freed)
        }
        :booked(_) | :recorded(_, _) => {}
      }
    }
  }
}

test "with no faults, every plan arrives, and no portion is sent twice" {
  kind = each(Kind.random, Kind.booked)
  for seed in 0..1000 {
    scenario = Scenario { ..kind.scenario(seed), conditions: List.filled(3, Conditions {}) }
    outcome = run(scenario, seed)
    contacts = outcome.contacts()
    for entry in outcome.journal {
      :planned(plan, overdue) = entry.event else continue
      is_overtaken = contacts[..plan.carrier].any(contact => (contact.plan else 0) > plan.number)
      start = scenario.mission.passes[plan.carrier].start
      heard = Heard { plan: plan.number, at: start, freed: contacts[plan.carrier].freed() }
      expected: Uplink = if is_overtaken { :overtaken(heard) } else { :delivered(heard) }
      expect contacts[plan.carrier].uplink == expected and overdue.is_empty()
    }

    sent = contacts.flat_map(contact => portions.expand(contact.sent()))
    expect Set.of(sent).size == sent.size
  }
}

test "after any trouble, one good pass gets all that's left, and the next empties the recorder" {
  for seed in 0..1000 {
    var scenario = random_scenario(seed)
    for edit conditions in scenario.conditions { conditions.loss = 0 }
    good_passes = [10_000, 11_000].map(start => Pass { ..uplink(start), bytes_per_second: 100 })
    scenario.mission = Mission { ..scenario.mission, passes: scenario.mission.passes + good_passes }
    expect run(scenario, seed).satellite.recorder.is_empty()
  }
}

test "a seed repeats its run" (seed: Int) {
  scenario = random_scenario(seed)
  expect run(scenario, seed).journal == run(scenario, seed).journal
}

test "listing the weather in pieces changes nothing in a run" {
  kind = each(Kind.random, Kind.patchy)
  for seed in 0..500 {
    var whole = kind.scenario(seed), rng = random.new(seed)
    for window in whole.mission.passes {
      edit faults = whole.conditions[window.station].faults
      faults.push(samples.random_weather(edit rng, window.start, window.end))
      rng.shuffle(edit faults)
    }

    conditions = whole.conditions.map(local => Conditions {
      ..local,
      faults: samples.in_pieces(edit rng, local.faults),
    })

    expect run(Scenario { ..whole, conditions }, seed).journal == run(whole, seed).journal
  }
}

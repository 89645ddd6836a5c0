// Small missions for the tests.
import random
import ./faults { Conditions, Fault, Trouble }
import ./mission { LogFile, Mission, Pass, Site }
import ./portions { Payload, Run }
import ./reserves { Reserve }
import ./scenario { Scenario }
import ./simulation { Outcome }

// A portion is 10 bytes. Station 0 is 5 seconds from the planner, and station 1 is 250.
pub fn mission_of(files: [LogFile], passes: [Pass]) -> Mission {
  sites: List<Site> = [
    Site { name: "near", delay: 5 },
    Site { name: "far", delay: 200, jitter: 50 },
  ]
  Mission { portion_bytes: 10, recorder_bytes: 1000, files, sites, passes }
}

pub fn log_of(portions: Int) -> LogFile { LogFile { name: "log", bytes: portions * 10 } }

// A ten-second pass that carries two portions.
pub fn downlink(start: Int, station: Int = 0) -> Pass {
  Pass { station, start, end: start + 10, bytes_per_second: 2 }
}

pub fn uplink(start: Int, station: Int = 0) -> Pass {
  Pass { ..downlink(start, station), has_uplink: true }
}

pub fn run(file: Int, first: Int, count: Int) -> Run { Run { file, first, count } }

pub fn logs_of_zeros(mission: Mission) -> List<List<Payload>> {
  mission.files.map(log => portions.zeros(log.bytes, mission.portion_bytes))
}

// The logs are zeros, and nothing goes wrong but these faults at the two stations of `mission_of`.
pub fn scenario_of(mission: Mission, near: [Fault] = [], far: [Fault] = []) -> Scenario {
  Scenario {
    mission,
    conditions: [Conditions { faults: near }, Conditions { faults: far }],
    logs: logs_of_zeros(mission),
  }
}

pub fn outcome_of(mission: Mission, near: [Fault] = [], far: [Fault] = []) -> Outcome {
  simulation.run(scenario_of(mission, near, far), 1)
}

pub fn radio_off(start: Int, end: Int) -> Fault { Fault { trouble: :equipment, start, end } }

pub fn link_cut(start: Int, end: Int) -> Fault { Fault { trouble: :link, start, end } }

// The bytes that would be saved.
pub fn joined(payloads: [Payload]) -> List<u8> {
  var bytes = List<u8>()
  for payload in payloads { payload.write(piece => bytes.extend(piece)) }
  bytes
}

// A busy scenario whose passes and faults are over by 1,000 seconds. Its times are multiples of
// ten, so that many things happen at once.
pub fn random_scenario(seed: Int) -> Scenario {
  var rng = random.new(seed)
  files = List.filled_by(rng.below(6), file => LogFile {
    name: "log{file}",
    bytes: rng.below(150),
    priority: rng.below(3),
    recorded_at: if rng.chance(0.5) { 0 } else { 10 * rng.below(60) },
    deadline: if rng.chance(0.5) { none } else { 10 * rng.below(80) },
  })

  sites = List.filled_by(3, site => Site {
    name: "site{site}",
    delay: 10 * rng.below(4).pow(2),
    jitter: 20 * rng.below(3),
  })

  starts = List.filled_by(rng.below(20), _ => 10 * rng.below(70)).sorted()
  passes = starts.map(start => Pass {
    station: rng.below(3),
    start,
    end: start + 10 * (1 + rng.below(3)),
    bytes_per_second: 1 + rng.below(3),
    has_uplink: rng.chance(0.6),
  })

  Scenario {
    mission: Mission { portion_bytes: 12, recorder_bytes: rng.below(500), files, sites, passes },
    conditions: sites.map(_ => random_conditions(edit rng)),
    logs: files.map(file => portions.split(rng.bytes(file.bytes), 12)),
  }
}

// A random scenario whose passes open in a few groups, so that most of them overlap.
fn crowded_scenario(seed: Int) -> Scenario {
  scenario = random_scenario(seed)
  passes = scenario.mission.passes.map(pass => {
    early = pass.start % 200
    Pass { ..pass, start: pass.start - early, end: pass.end - early }
  })

  Scenario { ..scenario, mission: Mission { ..scenario.mission, passes } }
}

// A scenario whose passes open in groups, a few seconds apart, and have short faults, often from
// their first second. None of its weather is partial.
fn patchy_scenario(seed: Int) -> Scenario {
  var scenario = random_scenario(seed), rng = random.new(~seed)
  for edit conditions in scenario.conditions {
    conditions.faults.retain(fault => fault.trouble is :link)
  }

  var passes = List<Pass>()
  for pass in scenario.mission.passes {
    start = 100 + pass.start.round_up(150) + rng.below(6)
    end = start + 1 + rng.below(20)
    passes.push(Pass { ..pass, start, end, bytes_per_second: 1 + rng.below(15) })
    for from in [start, start + rng.below(end - start)] {
      trouble: Trouble = if rng.chance(0.5) { :equipment } else { :weather(100) }
      fault = Fault { trouble, start: from, end: from + 1 + rng.below(8) }
      if rng.chance(0.6) { scenario.conditions[pass.station].faults.push(fault) }
    }
  }

  files = scenario.mission.files.map(file => LogFile {
    ..file,
    recorded_at: 98 + file.recorded_at.round_up(150) + rng.below(10),
  })

  scenario.mission = Mission {
    ..scenario.mission,
    files,
    passes: passes.sorted_by(pass => pass.start),
  }

  scenario
}

// A patchy scenario with reserves and orders, some for a priority that no file has.
fn reserved_scenario(seed: Int) -> Scenario {
  var scenario = patchy_scenario(seed), rng = random.new(seed ^ 0x5eed), listed = List<Reserve>()
  for priority in 0..4 {
    var times = Set.of(List.filled_by(rng.below(4), _ => some(10 * rng.below(70))))
    if rng.chance(0.5) { times.add(none) }
    for ordered_at in times {
      bytes = scenario.mission.recorder_bytes * rng.below(4) / 12
      listed.push(Reserve { priority, bytes, ordered_at })
    }
  }

  rng.shuffle(edit listed)
  scenario.mission = Mission { ..scenario.mission, reserves: listed }
  scenario
}

// A scenario with reserves in which half the passes are booked: at any time, as they open, or
// around the times that their commands are sent.
pub fn booked_scenario(seed: Int) -> Scenario {
  var scenario = reserved_scenario(seed), rng = random.new(seed ^ 0xb00c), passes = List<Pass>()
  for pass in scenario.mission.passes {
    site = scenario.mission.sites[pass.station]
    lead = site.delay + site.jitter + 15 * rng.below(3) + rng.below(3) - 1
    times: List<Int> = [
      rng.below(pass.start + 1),
      pass.start,
      (pass.start - lead).clamp(0, pass.start),
    ]
    passes.push(
      if rng.chance(0.5) { Pass { ..pass, booked_at: times[rng.below(3)] } } else { pass }
    )
  }

  scenario.mission = Mission { ..scenario.mission, passes }
  scenario
}

pub type Kind = random | crowded | patchy | reserved | booked

pub fn Kind.scenario(self, seed: Int) -> Scenario {
  match self {
    :random => random_scenario(seed)
    :crowded => crowded_scenario(seed)
    :patchy => patchy_scenario(seed)
    :reserved => reserved_scenario(seed)
    :booked => booked_scenario(seed)
  }
}

// Weather of any strength that starts in this time, and lasts no longer than it.
pub fn random_weather(edit rng: random.Rng, from: Int, until: Int) -> Fault {
  losses: List<Int> = [0, 30, 51, 100, rng.below(101), rng.below(101)]
  start = from + rng.below(until - from)
  Fault { trouble: :weather(losses[rng.below(6)]), start, end: start + 1 + rng.below(until - from) }
}

// The same faults, with each spell of weather replaced by consecutive pieces.
pub fn in_pieces(edit rng: random.Rng, faults: [Fault]) -> List<Fault> {
  var pieces = List<Fault>()
  for fault in faults {
    longest = 1 + rng.below(10)
    var start = fault.start
    while fault.trouble is :weather(_) and start + longest < fault.end {
      end = start + 1 + rng.below(longest)
      pieces.push(Fault { ..fault, start, end })
      start = end
    }

    pieces.push(Fault { ..fault, start })
  }

  pieces
}

fn random_conditions(edit rng: random.Rng) -> Conditions {
  troubles: List<Trouble> = [:weather(40), :weather(100), :equipment, :link]
  faults = List.filled_by(rng.below(4), _ => {
    start = 10 * rng.below(70)
    Fault { trouble: troubles[rng.below(4)], start, end: start + 10 * (1 + rng.below(25)) }
  })

  Conditions { loss: 30 * rng.below(3), duplication: 50 * rng.below(2), faults }
}

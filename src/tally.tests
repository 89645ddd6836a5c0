import ./mission { Pass }
import ./reserves { Reserve }
import ./samples {
  Kind, downlink, link_cut, log_of, mission_of, outcome_of, radio_off, run, uplink,
}

test "one file can meet every fate" {
  logs = [LogFile { ..log_of(7), deadline: 115 }]
  mission = Mission {
    ..mission_of(logs, [uplink(100), downlink(200)]),
    recorder_bytes: 60,
    reserves: [Reserve { priority: 1, bytes: 10 }],
  }

  expect files(mission, outcome_of(mission)) == [
    FileTally {
      file: 0,
      fates: [:in_time, :in_time, :late, :late, :aboard, :turned_away, :lost],
      last_stored_at: 215,
    },
  ]
}

test "a file is complete when its last arrival is stored, even if that's its first portion" {
  mission = mission_of([log_of(2)], [uplink(100), uplink(200)])
  outcome = outcome_of(mission, [radio_off(101, 105)])
  expect outcome.archive.portions.keys().map(portion => portion.index) == [1, 0]
  expect files(mission, outcome)[0].last_stored_at == 215
}

test "sending a lost portion again is a retry, and a caught one a duplicate" {
  mission = mission_of([log_of(2)], [uplink(100), uplink(600, station: 1)])
  faults = [radio_off(105, 110), link_cut(101, 900)]
  expect traffic(mission, outcome_of(mission, faults))
    == Traffic { sent: 4, retries: 1, duplicates: [Duplicates { pass: 1, runs: [run(0, 0, 1)] }] }
}

test "a portion that was once caught is a duplicate, even after a try that was lost" {
  mission = mission_of([log_of(2)], [uplink(100), uplink(600, station: 1), uplink(1000)])
  outcome = outcome_of(mission, near: [link_cut(101, 975)], far: [radio_off(601, 610)])
  duplicates = [1, 2].map(pass => Duplicates { pass, runs: [run(0, 0, 2)] })
  expect traffic(mission, outcome) == Traffic { sent: 6, retries: 0, duplicates }
}

test "a portion is called in time or late by when its report came" {
  kind = each(Kind.random, Kind.reserved)
  for seed in 0..500 {
    scenario = kind.scenario(seed)
    outcome = simulation.run(scenario, seed)
    var expected = scenario.logs.map(log => List.filled(log.size, Fate.lost))
    for entry in outcome.journal {
      if entry.event is :recorded(file, intake) {
        expected[file][..intake.kept].fill(:aboard)
        expected[file][intake.kept..intake.kept + intake.turned_away].fill(:turned_away)
      }

      :reported(_, stored) = entry.event else continue
      for portion in portions.expand(stored) {
        is_late =
          scenario.mission.files[portion.file].deadline is some(deadline) and deadline < entry.at
        expected[portion.file][portion.index] = if is_late { :late } else { :in_time }
      }
    }

    expect files(scenario.mission, outcome).map(tally => tally.fates) == expected
  }
}

data Try { portion: Portion, pass: PassId, over_at: Int, was_caught: Bool }

fn all_tries(mission: Mission, outcome: Outcome) -> List<Try> {
  var tries = List<Try>()
  for entry in outcome.journal {
    :contact(contact) = entry.event else continue
    rate = mission.passes[contact.pass].bytes_per_second
    for stretch in contact.stretches {
      var bytes = stretch.first_slot * mission.portion_bytes
      for portion in portions.expand(stretch.runs) {
        bytes += mission.portion_bytes
        over_at = entry.at + bytes.ceil_div(rate)
        was_caught = portions.expand(contact.caught).has(portion)
        tries.push(Try { portion, pass: contact.pass, over_at, was_caught })
      }
    }
  }

  tries
}

test "each sending is a first try, a retry or a duplicate, by what the earlier frames did" {
  kind = each(Kind.random, Kind.crowded, Kind.patchy)
  for seed in 0..1000 {
    scenario = kind.scenario(seed)
    outcome = simulation.run(scenario, seed)
    tries = all_tries(scenario.mission, outcome)
    var expected = Traffic { sent: tries.size }
    for of_one_pass in tries.chunks_by(sent => sent.pass) {
      var needless = List<Portion>()
      for sent in of_one_pass {
        earlier = tries.filter(other => {
          other.portion == sent.portion and (other.over_at, other.pass) < (sent.over_at, sent.pass)
        })

        if earlier.any(other => other.was_caught) {
          needless.push(sent.portion)
        } else if not earlier.is_empty() {
          expected.retries += 1
        }
      }

      runs = portions.runs_of(needless)
      if not runs.is_empty() {
        expected.duplicates.push(Duplicates { pass: of_one_pass[0].pass, runs })
      }
    }

    expect traffic(scenario.mission, outcome) == expected
  }
}

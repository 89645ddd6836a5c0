import ./mission { LogFile, Pass }
import ./samples { downlink, log_of, mission_of, run }

fn assign_all(mission: Mission, first_pass: PassId = 0, now: Int = 0) -> List<List<Run>> {
  wanted = List<List<Run>>.filled_by(mission.files.size, file => [
    run(file, 0, mission.portion_count(file)),
  ])
  assign(mission, first_pass, now, wanted)
}

test "a file is spread over the passes from the first that's allowed" {
  mission = mission_of([log_of(5)], [downlink(100), downlink(200), downlink(300)])
  expect assign_all(mission, 1) == [[], [run(0, 0, 2)], [run(0, 2, 2)]]
}

test "only the gaps in a file are assigned" {
  mission = mission_of([log_of(9)], [downlink(100), downlink(200)])
  expect assign(mission, 0, 0, [[run(0, 1, 1), run(0, 5, 2)]])
    == [[run(0, 1, 1), run(0, 5, 1)], [run(0, 6, 1)]]
}

test "priority decides who gets the room, and then the deadline" {
  files = [
    LogFile { ..log_of(1), priority: Int.min_value(), deadline: 500 },
    log_of(1),
    LogFile { ..log_of(1), deadline: 4_000_000_000 },
    LogFile { ..log_of(1), priority: Int.max_value() },
  ]
  expect assign_all(mission_of(files, [downlink(100)])) == [[run(3, 0, 1), run(2, 0, 1)]]
}

test "within a priority, the earliest deadline that can be met goes first, and then the first listed" {
  deadlines: List<Int?> = [none, 114, 900, 300, 900, 115]
  files = deadlines.map(deadline => LogFile { ..log_of(1), deadline })
  for room in 1..=6 {
    mission = mission_of(files, [Pass { ..downlink(100), bytes_per_second: room }])
    expect assign_all(mission)[0].map(sent => sent.file) == [5, 3, 2, 4, 0, 1][..room]
  }
}

test "a file isn't assigned to a pass that opens before it's recorded" {
  mission = mission_of([LogFile { ..log_of(1), recorded_at: 200 }], [downlink(199), downlink(200)])
  expect assign_all(mission) == [[], [run(0, 0, 1)]]
}

test "a pass gets work from the second that it's booked, and until then meets no deadline" {
  files = [log_of(2), LogFile { ..log_of(2), deadline: 215 }]
  passes = [downlink(100, station: 1), Pass { ..downlink(200), booked_at: 50 }]
  expect assign_all(mission_of(files, passes), now: 49) == [[run(0, 0, 2)], []]
  expect assign_all(mission_of(files, passes), now: 50) == [[run(0, 0, 2)], [run(1, 0, 2)]]
}

test "an urgent file skips an earlier pass whose report would be late" {
  files = [LogFile { ..log_of(2), priority: 1, deadline: 215 }, log_of(2)]
  mission = mission_of(files, [downlink(100, station: 1), downlink(200)])
  expect assign_all(mission) == [[run(1, 0, 2)], [run(0, 0, 2)]]
}

test "late data keeps its priority, but waits for a deadline that can still be met" {
  files = [
    log_of(2),
    LogFile { ..log_of(2), priority: 1, deadline: 50 },
    LogFile { ..log_of(2), deadline: 115 },
  ]
  expect assign_all(mission_of(files, [downlink(100), downlink(200)]))
    == [[run(2, 0, 2)], [run(1, 0, 2)]]
}

fn sample() -> Mission {
  Mission {
    portion_bytes: 100,
    recorder_bytes: 1000,
    files: [0, 100, 101].map(bytes => LogFile { name: "log", bytes }),
    sites: [Site { name: "north", delay: 20, jitter: 5 }],
    passes: [
      Pass { station: 0, start: 100, end: 110, bytes_per_second: 39, has_uplink: true },
      Pass { station: 0, start: 200, end: 201, bytes_per_second: 99 },
    ],
  }
}

test "a file's last portion may be short" {
  expect [0, 1, 2].map(file => sample().portion_count(file)) == [0, 1, 2]
}

test "a window carries only whole portions" {
  expect sample().slots(0) == 3
  expect sample().slots(1) == 0
}

test "a slot that begins partway through a second has begun by the next" {
  // The slots begin at 100, 102.6 and 105.1 seconds.
  expect [100, 101, 102, 103, 105, 106, 109].map(now => sample().slots_begun(0, now))
    == [0, 1, 1, 2, 2, 3, 3]
}

test "instructions need an uplink, and time for the slowest delivery" {
  expect sample().can_instruct(0, 75)
  expect not sample().can_instruct(0, 76)
  expect not sample().can_instruct(1, 0)
}

test "a report is due after the slowest delivery" { expect sample().report_due(0) == 135 }

test "data that arrives at its deadline is in time" {
  file = LogFile { name: "log", bytes: 1, deadline: 50 }
  expect file.is_in_time(50) and not file.is_in_time(51)
  expect LogFile { name: "log", bytes: 1 }.is_in_time(Int.max_value())
}

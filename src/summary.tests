import ./faults { Fault }
import ./mission { LogFile, Pass }
import ./samples { downlink, link_cut, log_of, mission_of, outcome_of, radio_off, uplink }

fn summary_of(mission: Mission, near: [Fault] = [], far: [Fault] = []) -> List<Text> {
  outcome = outcome_of(mission, near, far)
  sections(mission, outcome, tally.files(mission, outcome))
}

test "every file, every fate and every duplicate is in the summary" {
  logs = [
    LogFile { ..log_of(1), name: "prompt", priority: 2, deadline: 115 },
    LogFile { ..log_of(8), name: "mixed", priority: 1, deadline: 115 },
    LogFile { ..log_of(2), name: "lost", recorded_at: 50 },
  ]
  passes = [uplink(100), downlink(200), uplink(600, station: 1), downlink(700)]
  mission = Mission { ..mission_of(logs, passes), recorder_bytes: 75 }

  // Pass 2's report is held up, so pass 3 repeats it.
  expect summary_of(mission, [link_cut(200, 500)]).join("\n") == """
    Files
      name    priority  bytes  archived  state
      prompt         2     10       1/1  complete at 115s
      mixed          1     80       5/8  incomplete
      lost           0     20       0/2  incomplete

    Duplicate transmissions
      pass 3 (far): mixed[2-3]

    Late or missing data
      mixed missed its deadline of 115s
        late: mixed[2-5]
        still aboard: mixed[6]
        lost to a full recorder: mixed[7-8]
      lost is incomplete, and has no deadline
        lost to a full recorder: lost[1-2]

    Totals
      sent: 8 portions, including 0 retries and 2 duplicates
      archived: 6 portions
      recorder: 70 of 75 bytes at its fullest, and 50 at the end

    """
}

// Pass 2 misses its new plan, and sends the last portion by the old one, from 1005 to 1010. Pass 3
// opens meanwhile, and sends that portion from 1001 to 1003.
fn overlapping_summary(near_faults: [Fault]) -> Text {
  passes = [uplink(100), uplink(1000, station: 1), Pass { ..uplink(1001), bytes_per_second: 5 }]
  mission = mission_of([log_of(4)], passes)
  summary_of(mission, near_faults + [radio_off(105, 110)], far: [link_cut(0, 1001)]).join("\n")
}

test "where passes overlap, the duplicate is the frame that came second" {
  expect overlapping_summary([]).contains("Duplicate transmissions\n  pass 2 (far): log[4]\n\n")
}

test "where passes overlap, a frame that follows a lost one is a retry" {
  text = overlapping_summary([radio_off(1002, 1003)])
  expect text.contains("sent: 5 portions, including 1 retry and 0 duplicates\n")
}

test "each priority that a file has gets a row, even if the file is empty or nothing is reserved" {
  logs = [
    LogFile { ..log_of(1200), priority: Int.min_value() },
    log_of(0),
    LogFile { ..log_of(1), priority: Int.max_value() },
  ]
  mission = Mission { ..mission_of(logs, []), reserves: [Reserve { priority: 7, bytes: 0 }] }
  expect summary_of(mission)[4] == """
    By priority
                  priority  portions  in time  late  still aboard  turned away  lost  peak bytes
       9223372036854775807         1        0     0             0            0     1           0
                         0         0        0     0             0            0     0           0
      -9223372036854775808      1200        0     0           100            0  1100        1000

    """
}

test "an order that's replaced in the second that it arrives was still in force" {
  mission = Mission {
    ..mission_of([], [uplink(300, station: 1), uplink(300)]),
    reserves: [0, 20, 21].map(at => Reserve { priority: 1, bytes: 10, ordered_at: at }),
  }

  expect summary_of(mission)[3] == """
    Reserves
      10 bytes for priority 1, ordered at 0s: never in force
      10 bytes for priority 1, ordered at 20s: in force from 300s
      10 bytes for priority 1, ordered at 21s: in force from 300s

    """
}

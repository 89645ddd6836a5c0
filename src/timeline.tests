import ./faults { Fault }
import ./mission { Pass }
import ./samples { downlink, link_cut, log_of, mission_of, outcome_of, radio_off, uplink }

test "a run with every kind of trouble" {
  passes = [
    uplink(0),
    uplink(100),
    downlink(200),
    uplink(600, station: 1),
    uplink(800),
    uplink(900),
  ]
  mission = Mission { ..mission_of([log_of(5)], passes), recorder_bytes: 40 }
  near = [radio_off(105, 110), link_cut(200, 400)]
  far = [Fault { trouble: :weather(100), start: 600, end: 610 }]
  expect lines(mission, outcome_of(mission, near, far).journal).join("\n") == """
      0s  log is recorded: 5 portions, but the recorder has room for only 4
      0s  pass 1 (near) has no plan: 0 sent, 0 caught
            uplink: no command reached the station in time
     15s  report of pass 1 (near): 0 portions archived
     65s  plan 1, to go up in pass 2 (near)
            pass 2 (near) 2/2: log[1-2]
            pass 3 (near) 2/2: log[3-4]
    100s  pass 2 (near) follows plan 1: 2 sent, 1 caught
            uplink: plan 1 is aboard
            caught: log[1]
            missed: log[2]
    115s  report of pass 2 (near): 1 portion archived
    200s  pass 3 (near) follows plan 1: 2 sent, 2 caught
            caught: log[3-4]
    320s  plan 2, to go up in pass 4 (far): as plan 1, except
            pass 4 (far) 2/2: log[2-3]
            pass 5 (near) 1/2: log[4]
            counts pass 3 (near) as lost: its report is overdue
    405s  report of pass 3 (near): 2 portions archived
    600s  pass 4 (far) follows plan 1: 0 sent, 0 caught
            uplink: plan 2 didn't get through
    765s  plan 3, to go up in pass 5 (near): as plan 2, except
            pass 5 (near) 0/2: nothing
    800s  pass 5 (near) follows plan 3: 0 sent, 0 caught
            uplink: plan 3 is aboard
            freed: log[1,3-4]
    815s  report of pass 5 (near): 0 portions archived
    820s  report of pass 4 (far): 0 portions archived
    865s  plan 4, to go up in pass 6 (near): as plan 3, except
            pass 6 (near) 1/2: log[2]
    900s  pass 6 (near) follows plan 4: 1 sent, 1 caught
            uplink: plan 4 is aboard
            caught: log[2]
    915s  report of pass 6 (near): 1 portion archived
    """
}

test "a plan that's overtaken on a slow link isn't said to be aboard" {
  mission = mission_of([log_of(4)], [uplink(500), uplink(600, station: 1)])
  story = lines(mission, outcome_of(mission).journal)
  expect story.filter(line => line.contains("uplink:")).map(line => "{line.trim()}")
    == ["uplink: plan 2 is aboard", "uplink: plan 1 got through, but a newer one is aboard"]
}

test "bookings come first in their second, in the order of their passes" {
  passes = [
    downlink(100),
    Pass { ..downlink(115), booked_at: 115 },
    Pass { ..downlink(200), booked_at: 0 },
    Pass { ..downlink(300, station: 1), booked_at: 115 },
  ]
  mission = mission_of([log_of(1)], passes)
  expect lines(mission, outcome_of(mission).journal)[..7] == [
    "  0s  pass 3 (near) is booked",
    "  0s  log is recorded: 1 portion",
    "100s  pass 1 (near) has no plan: 0 sent, 0 caught",
    "115s  pass 2 (near) is booked",
    "115s  pass 4 (far) is booked",
    "115s  report of pass 1 (near): 0 portions archived",
    "115s  pass 2 (near) has no plan: 0 sent, 0 caught",
  ]
}

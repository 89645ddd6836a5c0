import ./messages { Plan }
import ./portions { Portion }

fn new_station() -> Station { Station(Site { name: "north", delay: 40, jitter: 10 }) }

test "a command goes up only in the pass that it's for" {
  var station = new_station()
  plan = Plan { number: 1, made_at: 0, carrier: 1, assignments: [[], []] }
  command = Command { plan: Frozen.of(plan), receipts: [] }
  station.hold(command)
  expect station.open(0) is none
  expect station.open(1) == command

  station.hold(command)
  expect station.open(2) is none
}

test "a report has the status and the frames that were intact" {
  var station = new_station()
  frame = Frame(Portion { file: 0, index: 0 }, portions.payload_of([1, 2]))
  _ = station.open(0)
  station.hear_status(0, Status { plan: 1 })
  expect not station.hear_frame(0, Frame { ..frame, payload: portions.payload_of([1, 3]) })
  expect station.hear_frame(0, frame)
  station.close(0)
  expect station.send_report(0)?.report
    == Frozen.of(Report { pass: 0, status: Status { plan: 1 }, frames: [frame] })
}

test "a report is repeated, less and less often, until it's acknowledged" {
  var station = new_station()
  _ = station.open(0)
  station.close(0)
  for pause in [10, 20, 40, 80, 160, 320, 640, 1280, 2560, 3600, 3600] {
    expect station.send_report(0)?.repeat_after == 100 + pause
  }

  station.hear_acknowledgment(0)
  expect station.send_report(0) is none
}

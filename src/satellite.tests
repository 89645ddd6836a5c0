import ./archive { Archive }
import ./samples { run }

// A command for a mission with one pass.
fn command(number: Int, send: [Run], stored: [Run] = []) -> Command {
  var archive = Archive.new()
  for portion in portions.expand(stored) { _ = archive.store(portion, Frozen.of([0]), 0) }
  plan = Plan { number, made_at: 0, carrier: 0, assignments: [copy send] }
  Command { plan: Frozen.of(plan), receipts: archive.receipts }
}

fn holding_three_portions() -> Satellite {
  var satellite = Satellite(35)
  expect satellite.record(0, portions.zeros(25, 10)) == 3
  satellite
}

fn Satellite.sends(self) -> List<Run> { portions.runs_of(@transmit(0).map(frame => frame.portion)) }

test "it sends nothing until it has a plan" {
  expect holding_three_portions().sends() == []
  expect holding_three_portions().status() == Status { plan: none }
}

test "a portion stays aboard until its receipt arrives" {
  var satellite = holding_three_portions()
  expect satellite.obey(command(1, [run(0, 0, 3)])) == []
  expect satellite.sends() == [run(0, 0, 3)] and satellite.used == 25

  with_receipt = command(2, [run(0, 0, 3)], stored: [run(0, 2, 1)])
  expect satellite.obey(with_receipt) == [Portion { file: 0, index: 2 }]
  expect satellite.obey(with_receipt) == []
  expect satellite.sends() == [run(0, 0, 2)] and satellite.used == 20
}

test "an old command's receipts count, but its plan doesn't" {
  var satellite = holding_three_portions()
  _ = satellite.obey(command(2, [run(0, 1, 1)]))
  _ = satellite.obey(command(1, [run(0, 2, 1)], stored: [run(0, 0, 1)]))
  expect satellite.sends() == [run(0, 1, 1)] and satellite.used == 15
  expect satellite.status().plan == 2
}

test "a full recorder loses the end of the new log, and says so" {
  var satellite = holding_three_portions()
  expect satellite.record(1, portions.zeros(30, 10)) == 1
  expect satellite.used == 35
  expect satellite.status().overflowed == [run(1, 1, 2)]
}

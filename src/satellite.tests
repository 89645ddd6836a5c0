import ./archive { Archive }
import ./mission { Pass }
import ./samples { log_of, mission_of, run, uplink }

// A command for a mission with one pass.
fn command(number: Int, send: [Run], stored: [Run] = []) -> Command {
  var archive = Archive.new()
  for portion in portions.expand(stored) { _ = archive.store(portion, Frozen.of([0]), 0) }
  plan = Plan { number, made_at: 0, carrier: 0, assignments: [copy send] }
  Command { plan: Frozen.of(plan), receipts: archive.receipts }
}

fn holding_three_portions() -> Satellite {
  var satellite = Satellite(35)
  expect satellite.record(0, portions.zeros(25, 10)) == 3
  satellite
}

fn Satellite.sends(self) -> List<Run> { portions.runs_of(@transmit(0).map(frame => frame.portion)) }

test "it sends nothing until it has a plan" {
  expect holding_three_portions().sends() == []
  expect holding_three_portions().status() == Status { plan: none }
}

test "a portion stays aboard until its receipt arrives" {
  var satellite = holding_three_portions()
  expect satellite.obey(command(1, [run(0, 0, 3)])) == []
  expect satellite.sends() == [run(0, 0, 3)] and satellite.used == 25

  with_receipt = command(2, [run(0, 0, 3)], stored: [run(0, 2, 1)])
  expect satellite.obey(with_receipt) == [Portion { file: 0, index: 2 }]
  expect satellite.obey(with_receipt) == []
  expect satellite.sends() == [run(0, 0, 2)] and satellite.used == 20
}

test "an old command's receipts count, but its plan doesn't" {
  var satellite = holding_three_portions()
  _ = satellite.obey(command(2, [run(0, 1, 1)]))
  _ = satellite.obey(command(1, [run(0, 2, 1)], stored: [run(0, 0, 1)]))
  expect satellite.sends() == [run(0, 1, 1)] and satellite.used == 15
  expect satellite.status().plan == 2
}

test "a full recorder loses the end of the new log, and says so" {
  var satellite = holding_three_portions()
  expect satellite.record(1, portions.zeros(30, 10)) == 1
  expect satellite.used == 35
  expect satellite.status().overflowed == [run(1, 1, 2)]
}

// A pass whose five slots begin at 100, 102 and so on opens with one list, and then takes a
// command.
fn changed_over(first_list: [Run], late: Command, now: Int) -> (Burst, Burst) {
  mission = mission_of([log_of(10)], [Pass { ..uplink(100), bytes_per_second: 5 }])
  var satellite = Satellite(100)
  _ = satellite.record(0, portions.zeros(100, 10))
  _ = satellite.obey(command(1, first_list))
  opening = satellite.open(0)
  _ = satellite.obey(late)
  satellite.change_over(mission, 0, opening, now)
}

fn Burst.indexes(self) -> List<Int> { @frames.map(frame => frame.portion.index) }

test "a late plan gets the slots that haven't begun, and what doesn't fit isn't sent" {
  (early, late) = changed_over([run(0, 0, 5)], command(2, [run(0, 5, 5)]), each(103, 104))
  expect early.indexes() == [0, 1] and early.status.plan == 1
  expect late.indexes() == [5, 6, 7] and late.status.plan == 2 and late.first_slot == 2
}

test "a late plan can't use slots that went by empty" {
  (early, late) = changed_over([run(0, 0, 1)], command(2, [run(0, 5, 5)]), 108)
  expect early.indexes() == [0] and late.indexes() == [5] and late.first_slot == 4
}

test "what's already sent, or no longer aboard, takes none of a late plan's slots" {
  with_receipts = command(2, [run(0, 0, 5)], stored: [run(0, 0, 1), run(0, 9, 1)])
  (early, late) = changed_over([run(0, 9, 1), run(0, 2, 3)], with_receipts, 104)
  expect early.indexes() == [9, 2] and late.indexes() == [1, 3, 4]
}

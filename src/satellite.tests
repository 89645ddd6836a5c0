import ./archive { Archive }
import ./mission { LogFile, Pass }
import ./portions { Run }
import ./samples { log_of, mission_of, run, uplink }

// A command for a mission with one pass.
fn command(number: Int, send: [Run], stored: [Run] = [], keep: [Reserve] = []) -> Command {
  var archive = Archive.new()
  for portion in portions.expand(stored) { _ = archive.store(portion, portions.payload_of([0]), 0) }
  plan = Plan { number, made_at: 0, carrier: 0, assignments: [copy send], reserves: keep }
  Command { plan: Frozen.of(plan), receipts: archive.receipts }
}

// File n has priority n.
fn satellite_with(recorder_bytes: Int, listed: [Reserve] = []) -> Satellite {
  files = List.filled_by(4, priority => LogFile { ..log_of(10), priority })
  Satellite(Mission { ..mission_of(files, []), recorder_bytes, reserves: listed })
}

// Returns how many portions were kept, and how many were turned away.
fn Satellite.offer(edit self, file: FileId, bytes: Int) -> (Int, Int) {
  intake = @record(file, portions.zeros(bytes, 10))
  (intake.kept, intake.turned_away)
}

fn holding_three_portions() -> Satellite {
  var satellite = satellite_with(35)
  expect satellite.offer(0, 25) == (3, 0)
  satellite
}

fn Satellite.sends(self) -> List<Run> { portions.runs_of(@transmit(0).map(frame => frame.portion)) }

test "it sends nothing until it has a plan" {
  expect holding_three_portions().sends() == []
  expect holding_three_portions().status() == Status { plan: none }
}

test "a portion stays aboard until its receipt arrives" {
  var satellite = holding_three_portions()
  expect satellite.obey(command(1, [run(0, 0, 3)])) == []
  expect satellite.sends() == [run(0, 0, 3)] and satellite.used == 25

  with_receipt = command(2, [run(0, 0, 3)], stored: [run(0, 2, 1)])
  expect satellite.obey(with_receipt) == [Portion { file: 0, index: 2 }]
  expect satellite.obey(with_receipt) == []
  expect satellite.sends() == [run(0, 0, 2)] and satellite.used == 20
}

test "an old command's receipts count, but its plan doesn't" {
  var satellite = holding_three_portions()
  _ = satellite.obey(command(2, [run(0, 1, 1)]))
  _ = satellite.obey(command(1, [run(0, 2, 1)], stored: [run(0, 0, 1)]))
  expect satellite.sends() == [run(0, 1, 1)] and satellite.used == 15
  expect satellite.status().plan == 2
}

test "a full recorder loses the end of the new log, and says so" {
  var satellite = holding_three_portions()
  expect satellite.offer(1, 30) == (1, 0)
  expect satellite.used == 35
  expect satellite.status().not_kept == [run(1, 1, 2)]
}

test "a log leaves free the reserves of all higher priorities, and no others" {
  (file, expected) = each((0, (5, 5)), (1, (7, 3)), (2, (10, 0)), (3, (10, 0)))
  listed = [Reserve { priority: 1, bytes: 20 }, Reserve { priority: 2, bytes: 30 }]
  var satellite = satellite_with(100, listed)
  expect satellite.offer(file, 120) == expected
  expect satellite.status().not_kept == [run(file, expected.0, 12 - expected.0)]
}

test "only its own priority uses a reserve, and using more than all of it makes no room" {
  listed = [Reserve { priority: 1, bytes: 20 }, Reserve { priority: 2, bytes: 10 }]
  var satellite = satellite_with(100, listed)
  expect satellite.offer(2, 40) == (4, 0)
  expect satellite.offer(0, 100) == (4, 2)
}

test "room that's freed goes back to its reserve" {
  var satellite = satellite_with(50, [Reserve { priority: 1, bytes: 30 }])
  expect satellite.offer(1, 25) == (3, 0) and satellite.kept_above(0) == 5
  _ = satellite.obey(command(1, [], stored: [run(1, 1, 2)], keep: satellite.reserves))
  expect satellite.kept_above(0) == 20
}

test "a short last portion isn't kept, or turned away, after one that didn't fit" {
  var satellite = satellite_with(25, [Reserve { priority: 1, bytes: 10 }])
  expect satellite.offer(0, 31) == (1, 1)
}

test "when less is free than is being kept, only what would have fitted is turned away" {
  var satellite = satellite_with(50, [Reserve { priority: 1, bytes: 40 }])
  expect satellite.offer(2, 30) == (3, 0)
  expect satellite.offer(0, 50) == (0, 2)
}

test "an order pushes nothing out, and an older command doesn't undo it" {
  order = Reserve { priority: 1, bytes: 35, ordered_at: 20 }
  var satellite = holding_three_portions()
  _ = satellite.obey(command(2, [], keep: [order]))
  _ = satellite.obey(command(1, [], keep: [Reserve { priority: 1, bytes: 0, ordered_at: 10 }]))
  expect satellite.reserves == [order] and satellite.used == 25
  expect satellite.kept_above(0) == 35
}

// A pass whose five slots begin at 100, 102 and so on opens with one list, and then takes a
// command.
fn changed_over(first_list: [Run], late: Command, now: Int) -> (Burst, Burst) {
  mission = mission_of([log_of(10)], [Pass { ..uplink(100), bytes_per_second: 5 }])
  var satellite = satellite_with(100)
  _ = satellite.record(0, portions.zeros(100, 10))
  _ = satellite.obey(command(1, first_list))
  opening = satellite.open(0)
  _ = satellite.obey(late)
  satellite.change_over(mission, 0, opening, now)
}

fn Burst.indexes(self) -> List<Int> { @frames.map(frame => frame.portion.index) }

test "a late plan gets the slots that haven't begun, and what doesn't fit isn't sent" {
  (early, late) = changed_over([run(0, 0, 5)], command(2, [run(0, 5, 5)]), each(103, 104))
  expect early.indexes() == [0, 1] and early.status.plan == 1
  expect late.indexes() == [5, 6, 7] and late.status.plan == 2 and late.first_slot == 2
}

test "a late plan can't use slots that went by empty" {
  (early, late) = changed_over([run(0, 0, 1)], command(2, [run(0, 5, 5)]), 108)
  expect early.indexes() == [0] and late.indexes() == [5] and late.first_slot == 4
}

test "what's already sent, or no longer aboard, takes none of a late plan's slots" {
  with_receipts = command(2, [run(0, 0, 5)], stored: [run(0, 0, 1), run(0, 9, 1)])
  (early, late) = changed_over([run(0, 9, 1), run(0, 2, 3)], with_receipts, 104)
  expect early.indexes() == [9, 2] and late.indexes() == [1, 3, 4]
}

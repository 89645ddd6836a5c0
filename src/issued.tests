// Plan 1 goes up in pass 1, and plan 2 in pass 3.
fn after_hearing(reports: [(PassId, Status?)]) -> List<Issued> {
  var history = [(1, 1), (2, 3)].map(((number, carrier)) => Issued {
    plan: Frozen.of(Plan { number, made_at: 0, carrier, assignments: [] }),
    receipt_count: 10 * number,
  })

  for (pass, status) in reports {
    for edit entry in history { entry.learn(pass, status) }
  }

  history
}

fn number_expected_in(history: [Issued], pass: PassId) -> Int? {
  plan_expected_in(history, pass)?.number
}

test "a plan is expected from its carrier on, but its receipts wait for confirmation" {
  history = after_hearing([(0, Status { plan: none })])
  expect [0, 1, 2, 3].map(pass => number_expected_in(history, pass)) == [none, 1, 1, 2]
  expect receipts_delivered(history) == 0
}

test "a plan has missed if the satellite still follows an older one after its carrier" {
  history = after_hearing([(each(3, 4), Status { plan: 1 })])
  expect number_expected_in(history, 5) == 1
  expect receipts_delivered(history) == 10
}

test "word of a newer plan says nothing of an older one" {
  newer: (PassId, Status?) = (4, Status { plan: 2 })
  expect after_hearing([newer]).map(entry => entry.delivery) == [:unknown, :aboard]

  // Plan 1 never went up, so nothing is expected of the pass before plan 2's.
  history = after_hearing([(1, Status { plan: none }), newer])
  expect history.map(entry => entry.delivery) == [:missed, :aboard]
  expect number_expected_in(history, 2) is none
}

test "silence counts against a plan only in its carrier" {
  expect number_expected_in(after_hearing([(3, none)]), 5) == 1
  expect number_expected_in(after_hearing([(4, none)]), 5) == 2
}

test "the satellite's word overrules silence, whichever report is first" {
  var reports: List<(PassId, Status?)> = [(3, none), (4, Status { plan: 2 })]
  if each(false, true) { reports.reverse() }
  expect number_expected_in(after_hearing(reports), 5) == 2
  expect receipts_delivered(after_hearing(reports)) == 20
}

test "word that a plan is aboard overrules a status from before it got through, in either order" {
  var reports: List<(PassId, Status?)> = [(3, Status { plan: 1 }), (4, Status { plan: 2 })]
  if each(false, true) { reports.reverse() }
  expect number_expected_in(after_hearing(reports), 5) == 2
  expect receipts_delivered(after_hearing(reports)) == 20
}

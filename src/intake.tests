test "a log's portions are kept, then turned away, and then lost" {
  intake = Intake { kept: 1, turned_away: 2, lost: 1 }
  expect [0, 1, 2, 3].map(index => intake.verdict(index))
    == [:kept, :turned_away, :turned_away, :lost]
  expect intake.not_kept(7) == Run { file: 7, first: 1, count: 3 }
}

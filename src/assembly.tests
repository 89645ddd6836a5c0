import ./samples { Kind }

test "a complete file is the recorded one, and a partial one has zeros in its gaps" {
  kind = each(Kind.random, Kind.reserved)
  for seed in 0..500 {
    scenario = kind.scenario(seed)
    outcome = simulation.run(scenario, seed)
    for file in tally.files(scenario.mission, outcome) {
      var expected = copy scenario.logs[file.file]
      assembled = assemble(scenario.mission, outcome.archive, file.file)
      if file.is_complete() { expect assembled == expected }
      for index, fate in file.fates {
        if fate is :aboard | :turned_away | :lost {
          expected[index].edit_value(bytes => bytes.fill(0))
        }
      }

      expect assembled == expected
    }
  }
}

import sim
import system { FakeDisk }
import ./journal { Entry }
import ./mission { LogFile, Pass }
import ./samples { Kind, joined, logs_of_zeros }
import ./scenario { Invalid }

test "a complete file is the recorded one, and a partial one has zeros in its gaps" {
  kind = each(Kind.random, Kind.reserved)
  for seed in 0..500 {
    scenario = kind.scenario(seed)
    outcome = simulation.run(scenario, seed)
    for file in tally.files(scenario.mission, outcome) {
      var expected = copy scenario.logs[file.file]
      assembled = assemble(scenario.mission, outcome.archive, file.file)
      if file.is_complete() { expect assembled == expected }
      for index, fate in file.fates {
        if fate is :aboard | :turned_away | :lost {
          expected[index].edit_value(contents => contents.head.fill(0))
        }
      }

      expect assembled.map(payload => joined([payload]))
        == expected.map(payload => joined([payload]))
    }
  }
}

// Runs a scenario with zeros for its logs, and with every size and rate multiplied by `scale`, and
// assembles its files. Returns the journal, and the bytes that all of that allocated.
fn run_at_scale(usual: Scenario, scale: Int, seed: Int) -> (List<Entry>, Int) {
  mission = Mission {
    ..usual.mission,
    portion_bytes: usual.mission.portion_bytes * scale,
    recorder_bytes: usual.mission.recorder_bytes * scale,
    files: usual.mission.files.map(log => LogFile { ..log, bytes: log.bytes * scale }),
    passes: usual.mission.passes.map(pass => Pass {
      ..pass,
      bytes_per_second: pass.bytes_per_second * scale,
    }),
  }

  var journal = List<Entry>()
  allocated = sim.bytes_allocated(() => {
    outcome = simulation.run(Scenario { ..usual, mission, logs: logs_of_zeros(mission) }, seed)
    for file in tally.files(mission, outcome) { _ = assemble(mission, outcome.archive, file.file) }
    journal = outcome.journal
  })

  (journal, allocated)
}

// At the larger scale a portion has over a gigabyte, so code that went through its bytes would run
// out of time, even if it allocated nothing.
test "files of zeros cost the same, however many bytes their portions have" {
  kind = each(Kind.random, Kind.patchy)
  for seed in 0..200 {
    usual = kind.scenario(seed)
    for scale in [1000, 100_000_000] {
      (journal, allocated) = run_at_scale(usual, scale, seed)
      (usual_journal, usually_allocated) = run_at_scale(usual, 1, seed)
      expect journal == usual_journal
      expect allocated == usually_allocated
    }
  }
}

// The name that a file has until it's saved in full. It's found by looking, in case it changes.
fn unfinished_name(name: Str) -> Text {
  var seen = List<Text>()
  io.make_folders("trial")
  io.save_with("trial/{name}", _ => { seen = io.list_names("trial").map(each => "{each}") })
  io.remove_tree("trial")
  [unfinished] = seen else panic("a save makes one file")
  unfinished
}

// Two logs that both get down, each holding its own name.
fn two_logs(first: Str, second: Str) -> Scenario {
  source = `
    {
      "portion_bytes": 100, "recorder_bytes": 1000,
      "files": [{"name": "FIRST"}, {"name": "SECOND"}],
      "stations": [{"name": "s"}],
      "passes": [{"station": "s", "start": 1, "end": 9, "bytes_per_second": 100, "uplink": true}]
    }
    `
  scenario.parse(source.replace("FIRST", first).replace("SECOND", second), name => concat([name]))
}

test "if saving succeeds, every complete file is in the folder, whatever the others are named"
    with Fs, Disk, FileInfo, FileControl = FakeDisk.new() {
  Fs.ignores_case = each(false, true)
  unfinished = unfinished_name("a")
  names: List<Text> = ["a", "A", ".a", "a~", unfinished, unfinished.upper_ascii(), "{unfinished}~"]
  (first, second) = (names[each(0..names.size)], names[each(0..names.size)])
  if first == second { return }

  given = two_logs(first, second) catch Invalid(_) {
    expect first == unfinished or second == unfinished
    return
  }

  outcome = simulation.run(given, 1)
  save_all("got", given.mission, outcome.archive, tally.files(given.mission, outcome)) catch _ {
    expect Fs.ignores_case
    return
  }

  for name in [first, second] { expect io.read("got/complete/{name}") == name.bytes }
}

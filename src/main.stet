// The command: reads a scenario, runs it, and prints and saves the results.
import cli
import io
import system
import ./assembly
import ./scenario { Invalid, Scenario }
import ./simulation
import ./summary
import ./tally
import ./timeline

// Simulates downloading a satellite's logs through several ground stations.
data Options {
  scenario: cli.File,  // a JSON file of logs, stations, passes and faults
  logs: cli.File?,     // the folder of the files whose size the scenario doesn't give
  out: cli.File?,      // a new or empty folder for the assembled files
  seed: Int = 1,       // picks the random losses and delays
  summary: Bool,       // leave out the timeline
}

Options is cli.Cli {
  scenario as "SCENARIO", logs as "--logs DIR", out as "--out DIR"
}

fn load(options: Options) -> Scenario {
  scenario.parse(io.read(options.scenario.path()), name => {
    folder = options.logs
      else fail Invalid { message: "the file {name} needs \"bytes\", or --logs" }
    io.read("{folder.path()}/{name}")
  })
}

fn report_error(exit_code: u8, message: Str) -> u8 {
  io.report(exit_code, "downlink: {system.unquoted_line(message)}")
}

fn main() -> u8 {
  options = cli.read<Options>("downlink") catch e { return cli.report(e) }
  given = load(options) catch e {
    return match e {
      Invalid(invalid) => report_error(2, invalid.message)
      io.Error(error) => report_error(2, "{error}")
    }
  }

  outcome = simulation.run(given, options.seed)
  files = tally.files(given.mission, outcome)
  if options.out is some(folder) {
    assembly.save_all(folder.path(), given.mission, outcome.archive, files) catch e {
      return report_error(3, "can't save the files: {e}")
    }
  }

  var sections = summary.sections(given.mission, outcome, files)
  if not options.summary {
    sections.insert(0, summary.section("Timeline", timeline.lines(given.mission, outcome.journal)))
  }

  io.with_stdout(add => add(sections.join("\n"))) catch e {
    return report_error(3, "the output is incomplete: {e}")
  }

  if files.all(file => file.is_in_time()) { 0 } else { 1 }
}

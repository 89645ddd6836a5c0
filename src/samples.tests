// Small missions for the nodes' tests. A portion is 10 bytes.
import ./mission { LogFile, Mission, Pass, Site }
import ./portions { Run }

// Station 0 is 5 seconds from the planner, and station 1 is 250.
pub fn mission_of(files: [LogFile], passes: [Pass]) -> Mission {
  sites: List<Site> = [
    Site { name: "near", delay: 5 },
    Site { name: "far", delay: 200, jitter: 50 },
  ]
  Mission { portion_bytes: 10, recorder_bytes: 1000, files, sites, passes }
}

pub fn log_of(portions: Int) -> LogFile { LogFile { name: "log", bytes: portions * 10 } }

// A ten-second pass that carries two portions.
pub fn downlink(start: Int, station: Int = 0) -> Pass {
  Pass { station, start, end: start + 10, bytes_per_second: 2 }
}

pub fn uplink(start: Int, station: Int = 0) -> Pass {
  Pass { ..downlink(start, station), has_uplink: true }
}

pub fn run(file: Int, first: Int, count: Int) -> Run { Run { file, first, count } }

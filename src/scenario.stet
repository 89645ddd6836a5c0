// Reads a scenario from JSON. README.md describes the format.
import json { Json }
import ./faults { Conditions, Fault, LinkLoss, Percent, Trouble }
import ./mission { ByteCount, LogFile, Mission, Pass, PortionBytes, Rate, Seconds, Site }
import ./portions { Payload }
import ./reserves { Reserve }

pub data Scenario {
  mission: Mission,
  conditions: List<Conditions>,  // By station.
  logs: List<List<Payload>>,     // By file.
}

pub data Invalid { message: Text }

type Name = Text where is_name(it), "must be a printable name with no slash"

// A file has such a name while it's being saved, and would replace a log that had it.
type FileName = Name where not it.ends_with(".saving~"), "can't end in .saving~"

data Document {
  portion_bytes: PortionBytes,
  recorder_bytes: ByteCount,
  files: List<FileEntry>,
  stations: List<StationEntry>,
  passes: List<PassEntry>,
  faults: List<FaultEntry> = [],
  reserves: List<Reserve> = [],
}

Document is Json

data FileEntry {
  name: FileName,
  bytes: ByteCount?,
  priority: Int = 0,
  recorded_at: Seconds = 0,
  deadline: Seconds?,
}

data StationEntry {
  name: Name,
  delay: Seconds = 0,
  jitter: Seconds = 0,
  loss_percent: LinkLoss = 0,
  duplicate_percent: Percent = 0,
}

data PassEntry {
  station: Name,
  start: Seconds,
  end: Seconds,
  bytes_per_second: Rate,
  uplink: Bool = false,
  booked_at: Seconds?,
}
  where start < end, "must end after it starts",
    booked_at is not some(at) or at <= start, "booked_at can't be after start"

type FaultKind = weather | equipment | link

data FaultEntry {
  station: Name,
  kind: FaultKind,
  start: Seconds,
  end: Seconds,
  loss_percent: Percent?,
} where start < end, "must end after it starts"

// `read_log` is asked for the contents of each file whose size isn't given.
pub fn parse<E>(source: [u8], read_log: fn(Str) -> List<u8> fails E) -> Scenario {
  document = json.decode_strict<Document>(source) catch e { fail Invalid { message: "{e}" } }
  _ = positions(document.files.map(file => file.name), "files")
  station_ids = positions(document.stations.map(station => station.name), "stations")
  passes = document.ordered_passes(station_ids)
  conditions = document.conditions(station_ids)
  document.check_reserves()
  sites = document.stations.map(entry => Site {
    name: entry.name,
    delay: entry.delay,
    jitter: entry.jitter,
  })

  Document { portion_bytes, recorder_bytes, .. } = document
  var files = List<LogFile>(), logs = List<List<Payload>>()
  for entry in document.files {
    FileEntry { name, priority, recorded_at, deadline, .. } = entry
    log = match entry.bytes {
      some(bytes) => portions.zeros(bytes, portion_bytes)
      none => portions.split(read_log(name), portion_bytes)
    }

    files.push(LogFile {
      name,
      bytes: log.sum(payload => payload.size),
      priority,
      recorded_at,
      deadline,
    })

    logs.push(log)
  }

  Scenario {
    mission: Mission {
      portion_bytes,
      recorder_bytes,
      files,
      sites,
      passes,
      reserves: document.reserves,
    },
    conditions,
    logs,
  }
}

// Of passes that open together, uplinks come first, so that the others can follow the new plan.
fn Document.ordered_passes(self, station_ids: Map<Text, Int>) -> List<Pass> {
  passes = @passes.map(entry => Pass {
    station: station_id(station_ids, entry.station),
    start: entry.start,
    end: entry.end,
    bytes_per_second: entry.bytes_per_second,
    has_uplink: entry.uplink,
    booked_at: entry.booked_at,
  })

  passes.sorted_by(pass => (pass.start, not pass.has_uplink))
}

fn Document.conditions(self, station_ids: Map<Text, Int>) -> List<Conditions> {
  var conditions = @stations.map(entry => Conditions {
    loss: entry.loss_percent,
    duplication: entry.duplicate_percent,
  })

  for entry in @faults {
    fault = Fault { trouble: entry.trouble(), start: entry.start, end: entry.end }
    conditions[station_id(station_ids, entry.station)].faults.push(fault)
  }

  conditions
}

fn Document.check_reserves(self) {
  if reserves.first_repeat(@reserves) is some(reserve) {
    fail Invalid { message: "priority {reserve.priority} has two reserves at {time_of(reserve)}" }
  }

  if reserves.first_excess(@reserves, @recorder_bytes) is some(reserve) {
    fail Invalid {
      message: "the reserves at {time_of(reserve)} add up to more than recorder_bytes",
    }
  }
}

fn time_of(reserve: Reserve) -> Text {
  if reserve.ordered_at is some(at) { "{at}s" } else { "the start" }
}

fn FaultEntry.trouble(self) -> Trouble {
  match (@kind, @loss_percent) {
    (:weather, loss) => :weather(loss else 100)
    (:equipment, none) => :equipment
    (:link, none) => :link
    (_, some(_)) => fail Invalid { message: "only a weather fault has a loss_percent" }
  }
}

fn positions(names: [Name], plural: Str) -> Map<Text, Int> {
  var found = Map<Text, Int>()
  for position, name in names {
    if found.has(name) { fail Invalid { message: "two {plural} are named {name}" } }
    found[name] = position
  }

  found
}

fn station_id(station_ids: Map<Text, Int>, name: Str) -> Int {
  station_ids.get(name) else fail Invalid { message: "no station is named {name}" }
}

fn is_name(text: Str) -> Bool {
  text is not ("" | "." | "..")
    and not text.has('/')
    and not text.char_list().any(c => c < ' ' or c.is_unsafe_to_print())
}

const valid = `
  {
    "portion_bytes": 4, "recorder_bytes": 100,
    "reserves": [{"priority": 2, "bytes": 75, "ordered_at": 30}, {"priority": -1, "bytes": 100},
      {"priority": -1, "bytes": 25, "ordered_at": 30}],
    "files": [{"name": "a", "bytes": 5, "priority": 2, "recorded_at": 3, "deadline": 90},
      {"name": "b"}],
    "stations": [{"name": "north"},
      {"name": "south", "delay": 7, "jitter": 8, "loss_percent": 9, "duplicate_percent": 6}],
    "passes": [
      {"station": "north", "start": 50, "end": 60, "bytes_per_second": 1},
      {"station": "south", "start": 50, "end": 70, "bytes_per_second": 2, "uplink": true},
      {"station": "north", "start": 10, "end": 20, "bytes_per_second": 3, "booked_at": 4}],
    "faults": [{"station": "south", "kind": "weather", "start": 0, "end": 55, "loss_percent": 40}]
  }
  `

fn parsed(source: [u8]) -> Scenario { parse(source, name => concat(["log {name}"])) }

fn complaint(original: Str, replacement: Str) -> Text {
  _ = parsed(valid.replace(original, replacement)) catch e { return e.message }
  "accepted"
}

test "every field is read, and passes are put in order" {
  expect parsed(valid) == Scenario {
    mission: Mission {
      portion_bytes: 4,
      recorder_bytes: 100,
      files: [
        LogFile { name: "a", bytes: 5, priority: 2, recorded_at: 3, deadline: 90 },
        LogFile { name: "b", bytes: 5 },
      ],
      sites: [Site { name: "north" }, Site { name: "south", delay: 7, jitter: 8 }],
      passes: [
        Pass { station: 0, start: 10, end: 20, bytes_per_second: 3, booked_at: 4 },
        Pass { station: 1, start: 50, end: 70, bytes_per_second: 2, has_uplink: true },
        Pass { station: 0, start: 50, end: 60, bytes_per_second: 1 },
      ],
      reserves: [
        Reserve { priority: 2, bytes: 75, ordered_at: 30 },
        Reserve { priority: -1, bytes: 100 },
        Reserve { priority: -1, bytes: 25, ordered_at: 30 },
      ],
    },
    conditions: [
      Conditions {},
      Conditions {
        loss: 9,
        duplication: 6,
        faults: [Fault { trouble: :weather(40), start: 0, end: 55 }],
      },
    ],
    logs: [portions.zeros(5, 4), portions.split("log b", 4)],
  }
}

test "weather with no loss_percent garbles everything" {
  scenario = parsed(valid.replace(`, "loss_percent": 40`, ""))
  expect scenario.conditions[1].faults.map(fault => fault.trouble) == [:weather(100)]
}

test "each kind of fault is read as itself" {
  (kind, trouble) = each(("equipment", Trouble.equipment), ("link", Trouble.link))
  scenario = parsed(valid.replace(`, "loss_percent": 40`, "").replace("weather", kind))
  expect scenario.conditions[1].faults.map(fault => fault.trouble) == [trouble]
}

test "a log has as many portions as the mission says" (contents: List<u8>, bytes: u8) {
  scenario = parse(valid.replace(`"bytes": 5`, "\"bytes\": {bytes}"), _ => contents)
  expect scenario.mission.files.map(file => Int(file.bytes)) == [Int(bytes), contents.size]
  for file, log in scenario.logs { expect log.size == scenario.mission.portion_count(file) }
}

test "mistakes are named" {
  expect complaint(`"b"`, `"a"`) == "two files are named a"
  expect complaint("south", "north") == "two stations are named north"
  expect complaint(`"name": "north"`, `"name": "west"`) == "no station is named north"
  expect complaint("weather", "link") == "only a weather fault has a loss_percent"
  expect complaint(`"end": 60`, `"end": 50`) == `"passes[0]": must end after it starts`
  expect complaint(`"b"`, each(`"../b"`, `".."`, `""`, `"b\n"`))
    == `"files[1].name": must be a printable name with no slash`
  expect complaint(`"b"`, each(`"b.saving~"`, `".saving~"`))
    == `"files[1].name": can't end in .saving~`
  expect complaint(`"loss_percent": 9`, `"loss_percent": 100`)
    == `"stations[1].loss_percent": must be 0 to 99`
  expect complaint("uplink", "uplnk").contains("uplnk")
}

test "a pass can be booked at any time from 0 to its start" {
  booked = `"booked_at": 4`
  expect complaint(booked, each(`"booked_at": 0`, `"booked_at": 10`)) == "accepted"
  expect complaint(booked, `"booked_at": 11`) == `"passes[2]": booked_at can't be after start`
  wrong = each("-1", "4000000001", "1.5", `"soon"`)
  expect complaint(booked, "\"booked_at\": {wrong}").contains("passes[2].booked_at")
}

test "reserves that clash, or don't fit, are refused" {
  order = `25, "ordered_at": 30`
  expect complaint(order, "25") == "priority -1 has two reserves at the start"
  expect complaint(`-1, "bytes": 25`, `2, "bytes": 25`) == "priority 2 has two reserves at 30s"
  expect complaint(order, `25, "ordered_at": 0`) == "accepted"
  expect complaint(order, each(`26, "ordered_at": 30`, `25, "ordered_at": 31`))
    == "the reserves at 30s add up to more than recorder_bytes"
  expect complaint(`"bytes": 100`, `"bytes": 101`)
    == "the reserves at the start add up to more than recorder_bytes"
}

test "a reserve needs a priority, and a size and a time within the usual limits" {
  wrong = each(
    `"bytes": 75`,
    `"priority": 2`,
    `"priority": 2, "bytes": -1`,
    `"priority": 2, "bytes": 75, "ordered_at": -1`,
    `"priority": 2, "bytes": 75, "ordered_at": 4000000001`,
  )
  expect complaint(`"priority": 2, "bytes": 75, "ordered_at": 30`, wrong).contains("reserves[0]")
}

test "a damaged scenario is read or refused, with no panic" (position: u16, new_byte: u8?) {
  var source = copy valid.bytes
  index = Int(position) % source.size
  if new_byte is some(byte) { source[index] = byte } else { source.truncate(index) }
  _ = parsed(source) catch e { expect not e.message.is_empty() }
}

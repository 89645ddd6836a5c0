// These tests run the real main on a simulated machine.
import server/scenarios {
  CommandResult, check_concurrent, main_host, read_file, read_file_bytes, run_command, write_file,
}

const clear = `
  {
    "portion_bytes": 4, "recorder_bytes": 100,
    "files": [{"name": "a", "deadline": 500}, {"name": "b", "bytes": 0}],
    "stations": [{"name": "north", "delay": 5}, {"name": "south"}],
    "passes": [
      {"station": "north", "start": 100, "end": 103, "bytes_per_second": 4, "uplink": true},
      {"station": "south", "start": 200, "end": 201, "bytes_per_second": 4, "uplink": true}],
    "faults": []
  }
  `

fn with_fault(kind: Str, start: Int, end: Int) -> Text {
  clear.replace(
    "[]",
    `[{"station": "north", "kind": ` + "\"{kind}\", \"start\": {start}, \"end\": {end}}]",
  )
}

fn with_tool(scene: fn()) {
  cut = with_fault("link", 101, 600)
  broken = with_fault("equipment", 101, 103).replace(`, "deadline": 500`, "")
  dark = with_fault("equipment", 0, 900).replace(`, "uplink": true}]`, "}]")
  scenarios.run(
    main,
    autostart: false,
    files: [
      ("clear", clear),
      ("cut", cut),
      ("broken", broken),
      ("dark", dark),
      ("logs/a", "0123456789"),
    ],
    scene,
  )
}

test "a run in which everything is in time exits with 0" with scenarios {
  with_tool(() => {
    result = run_command("clear --logs logs")
    expect result.exit_code == 0 and result.stdout.starts_with("Timeline\n")
    expect result.stdout.contains(
      "Duplicate transmissions\n  none\n\nLate or missing data\n  none\n"
    )
  })
}

test "the summary has the duplicates and the late data" with scenarios {
  stdout = """
    Files
      name  priority  bytes  archived  state
      a            0     10       3/3  complete at 798s, late
      b            0      0       0/0  empty

    Duplicate transmissions
      pass 2 (south): a[1]

    Late or missing data
      a missed its deadline of 500s
        late: a[2-3]

    Totals
      sent: 4 portions, including 0 retries and 1 duplicate
      archived: 3 portions
      recorder: 10 of 100 bytes at its fullest, and 10 at the end

    """
  with_tool(() => {
    expect run_command("cut --logs logs --summary") == CommandResult { exit_code: 1, stdout }
  })
}

test "missing data is listed even if it has no deadline" with scenarios {
  with_tool(() => {
    result = run_command("broken --logs logs")
    expect result.exit_code == 1 and result.stdout.contains("2/3  incomplete\n")
    expect result.stdout.contains("a is incomplete, and has no deadline\n    still aboard: a[3]\n")
  })
}

test "the seed picks the delays, and is 1 unless it's given" with scenarios {
  with_tool(() => {
    write_file("jittery", clear.replace(`"delay": 5`, `"jitter": 90`))
    usual = run_command("jittery --logs logs")
    expect run_command("jittery --logs logs --seed 1") == usual
    expect run_command("jittery --logs logs --seed 2").stdout != usual.stdout
  })
}

fn refusal(message: Str) -> CommandResult {
  CommandResult { exit_code: 2, stderr: "downlink: {message}\n" }
}

test "input that can't be used exits with 2" with scenarios {
  with_tool(() => {
    expect run_command("x") == refusal(`"x": no such file or folder`)
    expect run_command("clear --seed many").exit_code == 2
    expect run_command("clear") == refusal(`the file a needs "bytes", or --logs`)
    expect run_command("clear --logs .") == refusal(`"./a": no such file or folder`)
  })
}

test "complete and partial files are saved apart" with scenarios {
  with_tool(() => {
    expect run_command("clear --logs logs --out one").exit_code == 0
    expect read_file("one/complete/a") == "0123456789" and read_file("one/complete/b") == ""
    expect run_command("broken --logs logs --out two").exit_code == 1
    expect read_file_bytes("two/partial/a") == concat(["01234567", [0, 0]])
    expect read_file("two/complete/a") is none
  })
}

test "a file that's complete but late is saved as complete" with scenarios {
  with_tool(() => {
    expect run_command("cut --logs logs --out got").exit_code == 1
    expect read_file("got/complete/a") == "0123456789" and read_file("got/partial/a") is none
  })
}

test "a file of which nothing arrived isn't saved" with scenarios {
  with_tool(() => {
    result = run_command("dark --logs logs --out got")
    expect result.exit_code == 1 and result.stdout.contains("still aboard: a[1-3]\n")
    expect read_file("got/partial/a") is none and read_file("got/complete/a") is none
    expect read_file("got/complete/b") == ""
  })
}

test "a folder that has files in it is refused" with scenarios {
  with_tool(() => {
    result = run_command("clear --logs logs --out logs")
    expect result.exit_code == 3 and result.stderr.contains("empty")
    expect read_file("logs/complete/a") is none
  })
}

test "two runs don't mix their files in one folder" with scenarios {
  with_tool(() => check_concurrent("clear --logs logs --out got", "broken --logs logs --out got"))
}

// Each NAME.json is a scenario, and NAME.txt is what it prints.
const golden = embed "golden/"

fn with_golden(scene: fn()) {
  with_tool(() => {
    for (file, contents) in golden { write_file(file, contents) }
    scene()
  })
}

fn expect_golden(name: Str, exit_code: Int, options: Str = "") {
  stdout = read_file("{name}.txt") else panic("each scenario that runs has its output")
  expect run_command("{name}.json {options}") == CommandResult { exit_code, stdout }
}

test "runs in which a command's first try is spoiled" with scenarios {
  (name, exit_code) = each(
    ("one_second_fault", 0),
    ("rest_is_planned_again", 0),
    ("plan_changes_partway", 0),
    ("late_receipts", 1),
    ("last_second", 1),
    ("late_and_overtaken", 1),
    ("overlapping_passes", 1),
    ("most_tries", 0),
  )
  with_golden(() => expect_golden(name, exit_code))
}

test "runs with reserves" with scenarios {
  (name, options) = each(
    ("reserve_saves_flare", ""),
    ("several_reserves", ""),
    ("reserve_after_freeing", "--summary"),
    ("order_in_late_command", ""),
    ("orders_never_in_force", ""),
    ("order_in_overtaken_plan", ""),
  )
  with_golden(() => expect_golden(name, 1, options))
}

test "reserves that can't be kept exit with 2" with scenarios {
  with_golden(() => {
    expect run_command("reserves_too_large.json")
      == refusal("the reserves at 100s add up to more than recorder_bytes")
    expect run_command("reserves_clash.json") == refusal("priority 1 has two reserves at 100s")
  })
}

test "runs with bookings" with scenarios {
  (name, exit_code) = each(
    ("booked_between_plans", 0),
    ("bookings_in_one_second", 0),
    ("booked_after_storm", 0),
    ("booked_last_send", 0),
    ("booked_link_cut", 1),
    ("booked_on_slow_link", 0),
    ("booked_as_it_opens", 0),
  )
  with_golden(() => expect_golden(name, exit_code))
}

test "a pass that's booked after it opens exits with 2" with scenarios {
  with_golden(() => {
    expect run_command("booked_after_start.json")
      == refusal(`"passes[1]": booked_at can't be after start`)
  })
}

test "runs with weather that's listed in pieces" with scenarios {
  (name, options) = each(
    ("weather_by_minute", "--seed 1"),
    ("weather_by_second", "--seed 7"),
    ("one_bad_second", "--summary"),
  )
  with_golden(() => expect_golden(name, 1, options))
}

// A command meets two weather faults at once. In the first run, frames meet one, with and without
// broken equipment. In the second they meet several, and the link is unreliable too.
test "a seed keeps its luck from one release to the next" with scenarios {
  (name, options) = each(("luck_of_a_seed", "--seed 3"), ("luck_in_mixed_faults", "--seed 5"))
  with_golden(() => expect_golden(name, 1, options))
}

test "a report may come long after its link is back" with scenarios {
  with_golden(() => expect_golden("long_cut", 1))
}

test "a deadline ranks a file even if the whole file can't meet it" with scenarios {
  with_golden(() => expect_golden("big_file_first", 1))
}

test "an important file with no deadline waits for routine ones that have them" with scenarios {
  with_golden(() => expect_golden("important_file_waits", 0))
}

test "a fault at an unknown station exits with 2" with scenarios {
  with_golden(() => {
    expect run_command("fault_at_no_station.json") == refusal("no station is named troll")
  })
}

test "each kind of file is saved, and a second run leaves them alone" with scenarios {
  with_golden(() => {
    for (name, log) in [("a", "0123456789"), ("b", "abcdefghij"), ("c", ""), ("d", "not used")] {
      write_file("logs/{name}", log)
    }

    expect_golden("every_kind_of_file", 1, "--logs logs --out got")
    if each(false, true) {
      again = run_command("every_kind_of_file.json --logs logs --out got")
      expect again.exit_code == 3 and again.stdout == "" and again.stderr.contains("empty")
    }

    expect read_file("got/complete/a") == "0123456789"
    expect read_file_bytes("got/partial/b") == concat(["abcd", [0, 0, 0, 0], "ij"])
    expect read_file("got/complete/c") == ""
    expect read_file_bytes("got/complete/d") == List.filled(3, u8(0))
  })
}

test "a storm that spoils gigabytes" with scenarios {
  with_golden(() => expect_golden("storm_of_large_portions", 1, "--summary"))
}

test "a file whose name ends in .saving~ is refused, and nothing is written" with scenarios {
  arguments = each(
    "named_like_unfinished.json --out got",
    "named_like_unfinished.json",
    "name_ends_in_saving.json --out got",
    "name_ends_in_saving.json",
  )
  with_golden(() => {
    result = run_command(arguments)
    expect result.exit_code == 2 and result.stdout == "" and result.stderr.contains("saving~")
    expect not main_host().edit_disk(disk => disk.is_folder("got"))
  })
}

test "a station's name may end in .saving~, and a file's may resemble that" with scenarios {
  with_golden(() => {
    expect_golden("names_resemble_saving", 0, "--summary --out got")
    for name in [".a.saving", "a.saving~.log"] {
      expect read_file_bytes("got/complete/{name}") == List.filled(10, u8(0))
    }
  })
}

fn with_reserves(list: Str) -> Text {
  clear.replace(`"faults"`, "\"reserves\": {list}, \"faults\"")
}

test "an empty list of reserves changes nothing" with scenarios {
  with_tool(() => {
    write_file("empty", with_reserves("[]"))
    expect run_command("empty --logs logs") == run_command("clear --logs logs")
  })
}

test "a file that lacks only what was turned away is partial" with scenarios {
  with_tool(() => {
    write_file("reserved", with_reserves(`[{"priority": 1, "bytes": 91}]`))
    expect run_command("reserved --logs logs --out got").exit_code == 1
    expect read_file_bytes("got/partial/a") == concat(["01234567", [0, 0]])
    expect read_file("got/complete/a") is none
  })
}

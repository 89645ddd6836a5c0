# Downloads across ground stations

A research satellite has to get its experiment logs to the ground before its recorder fills, but it's in reach of a station for only minutes at a time. This program simulates that job. You describe the logs, the stations and what goes wrong, such as weather, broken equipment or a cut link. It prints how the plans were revised, which files arrived, what was sent twice and what missed its deadline.

## How a download works

- Each log is a file, and is cut into **portions** of one size. The last may be shorter.
- A **pass** is a window of time in which the satellite can send to one station.
- A pass is divided into **slots**. Each carries one portion, even a short one, in a radio message that's called a **frame**.
- A **plan** says which portions to send in each pass.
- An **uplink** is a pass in which the station can also send a **command** up to the satellite. A command has a new plan, and **receipts** for the portions that are safely on the ground.

Three kinds of node do the work. They know the schedule of passes, but learn of trouble only from each other's messages, or from their absence.

- **The satellite** sends nothing until it has a plan, and then follows the newest that it has heard. It frees a portion only when it has the receipt. It also sends its **status**, which names its plan and any portions that its recorder didn't keep.
- **A station** that has a command as its uplink opens tries it once a second until it gets through, 900 times at most. It drops damaged frames. After the pass it sends the planner a **report**, which carries the data, and repeats that until it's acknowledged.
- **The planner** reaches each station by a ground **link**, and stores what they report in its **archive**. It makes a new plan for each uplink, nearly as late as the link allows. It plans a portion again when a report shows that it was missed or that its plan never arrived, or when the report is overdue.

Sending a portion again is a **retry** if every earlier try was lost, and a **duplicate** if a station already had it.

## Running it

These commands build the program and run an example. `--out` needs a new or empty folder, so the second one clears away any earlier run.

    stet build
    rm -rf tmp/received
    tmp/main examples/storm.json --logs examples/logs --out tmp/received

**This run exits with 1,** because a storm makes part of flare.log late. It prints a timeline and then a summary. Here's an excerpt from the timeline, after the storm has spoiled pass 2 and the station of pass 3 has been cut off.

    4440s  plan 2, to go up in pass 4 (kiruna): as plan 1, except
             pass 4 (kiruna) 10/10: flare.log[6] thermal.log[1-2,4-5,7-11]
             pass 5 (perth) 8/8: thermal.log[12-15] dust.log[1-4]
             pass 6 (troll) 6/8: dust.log[5-10]
             counts pass 3 (troll) as lost: its report is overdue

`6/8` means that the plan uses 6 of the pass's 8 slots, and the brackets hold portion numbers. This excerpt from the summary says what was late.

    Late or missing data
      flare.log missed its deadline of 3000s
        late: flare.log[6]

| Option | What it does |
|-|-|
| `--logs DIR` | It names the folder that has the logs. |
| `--out DIR` | It saves the whole files in `DIR/complete/`, and the others in `DIR/partial/` with zeros in their gaps. |
| `--seed N` | It picks the run's luck, which is its random losses and delays. The same seed gives the same run, and the default is 1. |
| `--summary` | It leaves out the timeline. |

The exit code is 0 if all data arrived in time, 1 if some is late or missing, 2 for bad input, and 3 if the output couldn't be written. Running out of memory gives 102, and a closed pipe 141.

## Writing a scenario

A scenario is a JSON object like examples/storm.json. Times are whole seconds from the start of the run, up to 4 billion. Fields in brackets may be left out.

| Field | Meaning |
|-|-|
| `portion_bytes` | Logs are cut into portions of this size. |
| `recorder_bytes` | The recorder has this much room. |
| `files` | Each has a `name`, [`bytes`], [`priority`], [`recorded_at`] and [`deadline`]. A higher priority gets room in a pass first. A file is read from the `--logs` folder, unless it has `bytes`, which makes it that many zeros. Its name can't end in `.saving~`, which is kept for files that are still being saved. |
| `stations` | Each has a `name`. A message on its link takes [`delay`] plus up to [`jitter`] more. The link loses [`loss_percent`] of them, which must be under 100, and repeats [`duplicate_percent`]. |
| `passes` | Each has a `station`, `start`, `end` and `bytes_per_second`. It's an uplink if [`uplink`] is true. [`booked_at`] is explained below. |
| [`faults`] | Each has a `station`, `start`, `end` and `kind`. The kind `weather` garbles [`loss_percent`] of the radio traffic, or else all of it. `equipment` silences the radio, and `link` cuts the station off from the planner. |
| [`reserves`] | Each has a `priority`, `bytes` and [`ordered_at`], and they're explained below. |

A frame may take several seconds to send, and has the chance of being garbled of the worst of them. Weather faults that cover the same second each take their share, so 30% with 30% makes 51%.

### Keeping room for important logs

A **reserve** keeps room on the recorder for the logs of one priority, and less important logs have to leave its unused part free. A portion that would have fitted but for that is **turned away**. One that wouldn't have fitted anyway is **lost**.

A reserve is in force from the start, unless it has `ordered_at`. Then it's an **order**, which the planner is given at that second. Each plan that's made from that second on carries it, until there's a later one for its priority, and it takes effect when the satellite follows such a plan. No two reserves may have the same priority and time, and the latest ones may never add up to more than `recorder_bytes`.

    tmp/main examples/campaign.json --summary

That scenario keeps 300 of its 1,000 bytes for priority 2, doubles that for a campaign, and then lifts it.

    "reserves": [
      {"priority": 2, "bytes": 300},
      {"priority": 2, "bytes": 600, "ordered_at": 1000},
      {"priority": 2, "bytes": 0, "ordered_at": 3000}
    ]

Without them, 7 of the 9 important portions are lost. With them none is, and 5 routine ones are turned away, so this run exits with 1 too. Here's an excerpt from its summary.

    Reserves
      300 bytes for priority 2: in force from the start
      600 bytes for priority 2, ordered at 1000s: in force from 2000s
      0 bytes for priority 2, ordered at 3000s: in force from 3400s

    By priority
      priority  portions  in time  late  still aboard  turned away  lost  peak bytes
             2         9        9     0             0            0     0         600
             0        16       11     0             0            5     0         700

### Booking a pass at short notice

A pass with `booked_at` is unknown to the planner until that second, which can't be after its `start`. Earlier plans share out the data as if it weren't there.

    {"station": "south", "start": 300, "end": 310, "bytes_per_second": 4, "uplink": true, "booked_at": 150}

An uplink's plan is made and sent at the usual times, which NOTES.md gives, or at the booking for any that would come before it. **Book an uplink at least its station's `delay` plus `jitter` before it opens.** Any later, a command isn't sure to arrive first, so it gets no plan. Like a pass with no uplink, it then has work only if another uplink's plan is made at or after the booking, and goes up in time.

## Limits

- A file that can't finish in time can make a smaller one late. An important file with no deadline can wait behind routine ones that have them.
- Every cut link delivers in the end, perhaps an hour after it's back. A cut of 31 seconds can cost an uplink, by losing every copy of its command.
- Adding even an idle pass changes a seed's luck. Listing a pass twice doubles its capacity.
- An uplink that no command can reach isn't given work by one that opens with it and is listed after it.
- `bytes` wins over a log in `--logs`. A `deadline` counts from the start of the run, and may come before `recorded_at`.
- `--out DIR/.` fails, though `--out DIR` works.

### Time and memory

A run is held in memory. A month with 1,000 passes, 500 files and a million portions (test/month.py) took 8 seconds and 200 MB. For files that are given by `bytes`, only the number of portions counts, and not their size: with every size and rate 1,024 times as large, that month took the same. `--out` does write all of their zeros.

The cost also grows with these:

| What | Measured |
|-|-|
| Real logs | Allow their total size, and the largest one's again while it's read. One of 2 GB took 3.9 GB, and twenty of 100 MB took 2.1 GB. |
| Retries | Scattered losses make every later plan longer, and all plans are kept. Under constant 40% weather, the month took 22 seconds and 1.2 GB with `--summary`. Without it, it took 1.6 GB and printed 160 MB. |
| Passes times uplinks | With half of them uplinks, 4,000 passes took 9 seconds and 400 MB, and 12,000 took 3½ minutes and 4.3 GB. |
| Uplinks times the priorities that have reserves | 100,000 such priorities took the month to 1.5 GB. |
| Files that compete for room, above all with deadlines | 500 files that were all waiting for 1,000 uplinks took 3 seconds, or 44 with deadlines. 4,320 files, each due in a week, in 1,000 passes that couldn't hold them all, took over 2½ minutes. |
| The number of faults | Listed by the minute, as 360,000 faults, that 40% weather took 25 seconds. |

`slow/memory.py tmp/main` checks that spoiled frames and files of zeros don't take memory by their size.

## What's proved, and what's only tested

`stet prove` checks the proofs, and `stet test --scripts` runs the tests. The proofs have two limits.

- They're about runs that finish. It's only tested that no run panics or goes on forever.
- "In any run" marks what's proved of the whole simulation. Most of the rest is proved of one step of one node, such as making a plan. It's only tested that the simulation takes each step at the right time, for the right pass, and passes its result on.

The numbers are those of the rules in NOTES.md.

| Rule | This is proved | This is only tested |
|-|-|-|
| 1. Freeing | In any run, whatever the network does, a portion leaves the recorder only when it's in the archive, which never loses it. A command frees just the portions that it has receipts for. | Each command has all the receipts that the satellite lacks, so room does get freed. |
| 2. Windows | No plan assigns a pass more than its window can carry. The satellite follows the newest plan that it has heard, and its list for a pass is just what that plan assigns and is aboard. | A pass opens with that list. The radio also checks each frame against the window as it runs. |
| 3. Instructions | A plan gives no work to a pass before its uplink. For those earlier passes, the planner counts on the newest plan that goes up by then and that it doesn't take as missed. A command is due to be sent only while it can still reach its uplink at the link's longest delay. The planner also checks that as it makes each plan. | Each uplink that can be reached gets a plan, and it's sent on time. |
| 4. The recorder | In any run, it never holds more than `recorder_bytes`. A new log pushes out nothing, and is cut short only as rule 10 requires. | |
| 5. Assembled files | In any run, every archived portion has the bytes that were recorded, and a file that's called complete has all its portions, in order. This is for the simulated weather, which changes one byte of a frame. A frame's checksum, a CRC-32, can miss worse damage. | Logs are read, cut into portions and saved correctly, including those that are given by `bytes`. Each run also checks that no save cost another file. |
| 6. No silent loss | In any run, each portion ends up archived, aboard, or noted as turned away or lost. It's noted as turned away just when a reserve was all that kept it out. The final tally gives each portion its true fate, and each file the time of its last arrival. | The summary prints that tally, with the right peaks, and the exit code follows from it. |
| 7. Planning again | A plan has each needed portion once, unless all the passes that it could use for it are full, and has no other. A portion is needed unless it's archived, the satellite has said that it wasn't kept, or it's expected from an earlier pass whose report is neither in nor overdue. The planner takes in all of each new report, and never forgets what wasn't kept. | Whatever a station catches reaches the planner in the end. |
| 8. Commands | In any run, a command acts only in an uplink's first 900 seconds, and never while a fault stops all of that station's radio traffic. Its tries never go past a second that's free of faults. | A command has to reach its station by the time that the pass opens. The station makes all its tries, each with its own luck in partial weather, and the command acts at the first to get through. The events of that second come in the right order. |
| 9. A change of plan | A pass doesn't send the same portion twice, even if its plan changes. The slots that have begun stay as they were. The rest get as much of the new list as fits in the window, without what's already sent or isn't aboard. | Each pass is played just once, and only the newest plan changes it. The station reports the last status that it heard. |
| 10. Reserves | A new log takes none of the unused room that's reserved for higher priorities. It's cut short only at a portion that would take some of that room, or doesn't fit. Nothing is turned away unless a higher priority has a reserve. | The satellite tells the planner what wasn't kept. |
| 11. Orders | A plan carries each priority's latest reserve as of the second that it's made. The satellite starts with the reserves that aren't orders, and then keeps to those of its plan. They change only in a second in which a command can get through (rule 8), and never by an older command. | The summary gives the time from which each order was in force. |
| 12. Bookings | A plan that's made before a pass is booked doesn't go up in it or give it work. Nor does it expect data from it, so long as plans are made in order of time. From its booking, the pass's room counts for rule 7. No command is due to be sent before its pass is booked. | Plans are made in order of time. Before a booking, the data is shared out just as if the pass weren't there. A booked uplink's plan is made and sent at the right times. |
| 13. Weather | Picking a frame's worst second never lets it escape weather of 100%, or broken equipment, in another. | A frame has the chance of its worst second. Weather that's listed in pieces, in the fault's place, gives the same run. |

These are proved too:

- No file is assigned to a pass that opens before it's recorded.
- Files are ranked by priority, then by deadline, and then as they're listed. A deadline counts only in passes that would report in time for it, but it does so even if they can't hold the whole file.
- An uplink counts as delivered only if the satellite then follows its plan.

These are only tested:

- Slots go by that rank, no other sharing would serve it better, and no file waits needlessly beyond a pass with room.
- Time and memory don't grow with the bytes in a portion of zeros.
- The links delay and lose messages as they're told to, and bad scenarios are refused.
- The timeline, and the counts of retries and duplicates, match what happened.

The tests use examples, and generated runs with lost, late and repeated messages. In those, a slow model (src/audit.tests) judges every plan, and another (src/replay.tests) plays the recorder and each pass second by second.

## Finding your way in src/

Start with main.stet, which reads a scenario, runs it and prints the results. A module's tests are beside it, and src/proofs/ has terms that only the claims use.

| Job | Modules |
|-|-|
| Describing a run | scenario, mission, portions, reserves, faults |
| The nodes, and what they say | satellite, intake, station, planner, archive, issued, messages |
| Dividing portions among passes | schedule, sharing |
| The links and the radio | network, radio, weather |
| Running and observing it all | simulation, flight, journal, readings |
| Printing and saving | tally, summary, timeline, wording, assembly |

# Downloads across ground stations

Simulates getting a satellite's experiment logs to the ground through short passes over several stations, when weather, broken equipment and slow links get in the way. It prints the revised plans, the assembled files, the duplicate transmissions and the data that missed its deadline.

    stet build
    tmp/main examples/storm.json --logs examples/logs --out tmp/received

Here a storm has spoiled pass 2, and the station of pass 3 is cut off. `10/10` is the slots that are used and available, and the brackets hold portion numbers.

    4440s  plan 2, to go up in pass 4 (kiruna): as plan 1, except
             pass 4 (kiruna) 10/10: flare.log[6] thermal.log[1-2,4-5,7-11]
             pass 5 (perth) 8/8: thermal.log[12-15] dust.log[1-4]
             pass 6 (troll) 6/8: dust.log[5-10]
             counts pass 3 (troll) as lost: its report is overdue

`--out` names a new or empty folder. It gets the files in `complete/`, and in `partial/` with zeros in the gaps. `--seed N` picks other random losses and delays, and `--summary` leaves out the timeline.

The exit code is 0 if all data arrived in time, 1 if some is late or missing, 2 for bad input, and 3 if the output couldn't be written. Running out of memory gives 102, and a closed pipe 141.

## Keeping room for important logs

A *reserve* keeps room on the recorder for the logs of one priority. Less important logs have to leave its unused part free, and what they lose by that is *turned away*. An *order* changes a reserve, from when a plan that carries it gets through.

    tmp/main examples/campaign.json --summary

That scenario keeps 300 of its 1,000 bytes for priority 2, doubles that for a campaign, and then lifts it.

    "reserves": [
      {"priority": 2, "bytes": 300},
      {"priority": 2, "bytes": 600, "ordered_at": 1000},
      {"priority": 2, "bytes": 0, "ordered_at": 3000}
    ]

Without them, 7 of the 9 important portions are lost. With them none is, and 5 routine ones are turned away.

    Reserves
      300 bytes for priority 2: in force from the start
      600 bytes for priority 2, ordered at 1000s: in force from 2000s
      0 bytes for priority 2, ordered at 3000s: in force from 3400s

    By priority
      priority  portions  in time  late  still aboard  turned away  lost  peak bytes
             2         9        9     0             0            0     0         600
             0        16       11     0             0            5     0         700

## Booking a pass at short notice

A pass with `booked_at` is unknown to the planner until that second, and earlier plans share out the data as if it weren't there.

    {"station": "south", "start": 300, "end": 310, "bytes_per_second": 4, "uplink": true, "booked_at": 150}

An uplink's plan is made and sent at the usual times, or at the booking for any that would come before it. **Book an uplink at least its station's `delay` plus `jitter` before it opens.** Any later, a command isn't sure to arrive first, so it gets no plan. Like a pass with no uplink, it then has work only if another uplink's plan is made at or after the booking, and goes up in time.

## The nodes

- **The planner** (src/planner.stet) archives what the stations report. For each uplink it makes a new plan, nearly as late as the link allows, and sends it with the latest reserves and with receipts for what's archived. It plans a portion again when a report shows that it was missed, or that its plan never arrived, or when the report is overdue. Priority decides who gets room in a pass.
- **A station** (src/station.stet) tries its command in each second of a pass until it gets through, 900 times at most. It drops damaged frames, and repeats its report, which carries the data, until the planner acknowledges it.
- **The satellite** (src/satellite.stet) follows the newest plan that it has heard, keeps to its reserves, and frees the portions that it has receipts for. A plan that arrives partway through its pass gets the slots that haven't begun.

They know the schedule, as far as it's booked, but not the faults, and talk only through src/network.stet, which src/simulation.stet drives. Sending a portion again is a *retry* if every earlier try was lost, and a *duplicate* if a station already had it.

## A scenario

It's a JSON object like examples/storm.json. Times are whole seconds from the start, up to 4 billion. Fields in brackets may be left out.

| Field | Meaning |
|-|-|
| `portion_bytes` | The size that logs are cut into. |
| `recorder_bytes` | The room aboard. |
| `files` | `name`, [`bytes`], [`priority`, higher first], [`recorded_at`], [`deadline`]. A file is read from the `--logs` folder, unless it has `bytes`, which makes it that many zeros. Its name can't end in `.saving~`, which is kept for files that are still being saved. |
| `stations` | `name`, and its link to the planner: [`delay`], [`jitter`, the most that's added to it], [`loss_percent`, under 100], [`duplicate_percent`]. |
| `passes` | `station`, `start`, `end`, `bytes_per_second`, [`uplink`, true if it can carry instructions], [`booked_at`, when the planner learns of it, no later than `start`]. One without that is known from the start. |
| [`faults`] | `station`, `start`, `end` and `kind`: `weather` garbles [`loss_percent`] of the radio traffic, or all of it; `equipment` silences the radio; `link` cuts the station off from the planner. |
| [`reserves`] | `priority`, `bytes`, [`ordered_at`, when the planner is given it as an order]. One without that is in force from the start. No two may have the same priority and time, and the latest ones may never add up to more than `recorder_bytes`. |

A frame has the chance of being garbled of the worst second in which any of it is sent. Weather faults that cover the same second each take their share, so 30% with 30% makes 51%. Replacing a weather fault by consecutive pieces, such as one for each minute, changes nothing for a given seed.

## Time and memory

A run is held in memory. A month with 1,000 passes, 500 files and a million portions (test/month.py) took 8 seconds and 200 MB. For files that are given by `bytes`, only the number of portions counts, and not their size: with every size and rate 1,024 times as large, that month took the same. `--out` does write all of their zeros.

The cost also grows with these:

| What | Measured |
|-|-|
| Real logs | Allow their total size, and the largest one's again while it's read. One of 2 GB took 3.9 GB, and twenty of 100 MB took 2.1 GB. |
| Retries | Scattered losses make every later plan longer, and all plans are kept. Under constant 40% weather, the month took 22 seconds and 1.2 GB with `--summary`. Without it, it took 1.6 GB and printed 160 MB. |
| Passes times uplinks | With half of them uplinks, 4,000 passes took 9 seconds and 400 MB, and 12,000 took 3½ minutes and 4.3 GB. |
| Uplinks times the priorities that have reserves | 100,000 such priorities took the month to 1.5 GB. |
| Files that compete for room, above all with deadlines | 500 files that were all waiting for 1,000 uplinks took 3 seconds, or 44 with deadlines. 4,320 files, each due in a week, in 1,000 passes that couldn't hold them all, took over 2½ minutes. |
| The number of faults | Listed by the minute, as 360,000 faults, that 40% weather took 25 seconds. |

`slow/memory.py tmp/main` checks that spoiled frames and files of zeros don't take memory by their size.

## What's proved, and what's tested

The numbers are those of the rules in NOTES.md. Two limits apply to all of them:

- The proofs are about runs that finish. That none panics or goes on forever is only tested.
- "In any run" marks what's proved of the whole simulation. Most of the rest is proved of one step of one node, such as making a plan. That the simulation takes each step at the right time, for the right pass, and passes its result on, is only tested.

| Rule | Proved | Only tested |
|-|-|-|
| 1. Freeing | In any run, whatever the network does, a portion leaves the recorder only when it's in the planner's archive, which never loses it. A command frees just the portions that it has receipts for. | That each command has all the receipts that the satellite lacks, so that room is freed. |
| 2. Windows | No plan assigns a pass more than its window can carry. The satellite follows the newest plan that it has heard, and its list for a pass is just what that plan assigns and is aboard. | That a pass opens with that list. The radio also checks each frame against the window as it runs. |
| 3. Instructions | Every plan is made in time to reach an uplink at the link's longest delay, and gives no work to a pass before that uplink. For those earlier passes, the planner counts on the newest plan that goes up by then and that it doesn't take as missed. | That each uplink that can be reached gets a plan, and that it's sent on time. |
| 4. The recorder | In any run, it never holds more than `recorder_bytes`. A new log pushes out nothing, and is cut short only as rule 10 requires. | |
| 5. Assembled files | In any run, every archived portion has the bytes that were recorded, and a file that's called complete has all its portions, in order. This is for the simulated weather, which changes one byte of a frame. A CRC-32 can miss worse damage. | Reading the logs, cutting them into portions, and saving the files, which includes writing out the zeros of one that's given by `bytes`. That no save costs another file is checked in each run. |
| 6. No silent loss | In any run, each portion ends up archived, aboard or noted as not kept. It's noted as turned away just when a reserve was all that kept it out. The final tally gives each portion its true fate, and each file the time of its last arrival. | Printing the tally, the table by priority with its peaks, and the exit code. |
| 7. Planning again | A plan has each needed portion once, unless all the passes that it could use for it are full, and has no other. A portion is needed unless it's archived, the satellite has said that it wasn't kept, or it's expected from an earlier pass whose report is neither in nor overdue. The planner takes in all of each new report, and never forgets what wasn't kept. | That whatever a station catches reaches the planner in the end. |
| 8. Commands | In any run, a command acts only in an uplink's first 900 seconds, and never while a fault stops all of that station's radio traffic. Its tries never go past a second that's free of faults. | That a command has to reach its station before the pass opens. That the station makes all its tries, each with its own luck in partial weather, and that the command acts at the first to get through. The order of events within that second. |
| 9. A change of plan | A pass doesn't send the same portion twice, even if its plan changes. The slots that have begun stay as they were. The rest get as much of the new list as fits in the window, without what's already sent or isn't aboard. | That each pass is played just once, that only the newest plan changes it, and which status the station hears. |
| 10. Reserves | A new log takes none of the unused room that's reserved for higher priorities. It's cut short only at a portion that would take some of that room, or doesn't fit. Nothing is turned away unless a higher priority has a reserve. | That the satellite tells the planner what wasn't kept. |
| 11. Orders | A plan carries each priority's latest reserve as of the second that it's made. The satellite starts with the reserves that aren't orders, and then keeps to those of its plan. They change only in a second in which a command can get through (rule 8), and never by an older command. | The time from which the summary says that an order was in force. |
| 12. Bookings | A plan that's made before a pass is booked doesn't go up in it or give it work. Nor does it expect data from it, so long as plans are made in order of time. From its booking, the pass's room counts for rule 7. No command is due to be sent before its pass is booked. | That plans are made in order of time, that the data is shared out just as if the pass weren't there, and just when a booked uplink's plan is made and sent. |
| 13. Weather | Picking a frame's worst second never lets it escape weather of 100%, or broken equipment, in another. | That a frame has the chance of its worst second, and that weather in pieces gives the same run. |

Also proved:

- No file is assigned to a pass that opens before it's recorded.
- Files are ranked by priority, then by deadline, and then as they're listed. A deadline counts only in passes that would report in time for it, but it does so even if they can't hold the whole file.
- An uplink counts as delivered only if the satellite then follows its plan.

Also only tested:

- That slots go by that rank, that no sharing would serve it better, and that no file waits needlessly beyond a pass with room.
- That time and memory don't grow with the bytes in a portion of zeros.
- The network's delays and losses, reading and refusing scenarios, the counts of retries and duplicates, and the timeline.

The tests use examples, and generated runs with lost, late and repeated messages. In those, a slow model (src/audit.tests) judges every plan, and another (src/replay.tests) plays the recorder and each pass second by second.

# Reviews

## 2027-01-08, at a2eef94

Three bugs: one of memory, one of time, and a small one in `--out`. I found no wrong plan, wrong report, lost data or panic.

### What I tried
- 20,000 small random scenarios with bookings, reserves, overlapping passes, late commands, cut links and ties, against a separate second-by-second model written for this review. Every plan, pass, fate, total and exit code agreed.
- 1,000 more with real logs, jitter, lossy links and partial weather. Every saved file had the right bytes.
- The limits of times, rates and priorities; odd file names; JSON that's cut short, doubled or deeply nested; logs and folders behind links; pipes; the program's output as its input; and two runs with one `--out`.
- Months with large logs, thousands of files, and a link that's cut for good.

### Bugs, worst first
1. **Bad weather takes as much memory as the data that it spoils, even with no real logs.**

       {"portion_bytes": 1000000, "recorder_bytes": 6000000000,
        "files": [{"name": "a", "bytes": 6000000000}],
        "stations": [{"name": "s"}],
        "passes": [{"station": "s", "start": 100, "end": 700, "bytes_per_second": 10000000, "uplink": true}],
        "faults": [{"station": "s", "kind": "weather", "start": 101, "end": 700}]}

   That's one ten-minute pass at 80 Mbit/s, in a storm. It should take a few megabytes: it has 6,000 portions, and README.md gives 200 MB for a million, plus only the size of any real logs. It took **5.7 GB**, so a pass at 800 Mbit/s would need about 57 GB. With `equipment` in place of `weather`, it gave the same totals in 13 MB.

2. **A month at an X-band rate takes minutes.** Take the first scenario of test/large.py, and multiply `portion_bytes`, `recorder_bytes`, each `bytes` and each `bytes_per_second` by 1,024, which makes the links about 100 Mbit/s. It still has the 1,000 passes, 500 files and million portions for which README.md gives 5 seconds, and no real logs. It should take about as long as the original, which was 8s here, since it has the same counts of portions sent, retried and archived. It took **290s** (and 7.7 GB), with other runs on the machine. With no faults it still took 144s, so this isn't just bug 1.

3. **`--out` refuses an empty folder that's written as `DIR/.`.** Run `mkdir got; tmp/main examples/storm.json --logs examples/logs --out got/.`. It should save the files and exit with 1, as it does for `got` and `got/./`. It saved nothing, printed no report, and exited with 3: `can't save the files: "(an invalid path, such as one with a name that's empty, . or .., or contains a slash)"`.

### For the owner to decide
These follow README.md and NOTES.md, but could hurt a user. I saw each one.

- **Should a file that can't be finished in time make another miss its deadline too?** `big` has 10 portions due at 150s, and `small` has 2 due at 160s, at one priority. A pass at 100s has 4 slots, and the next is at 300s. `big` takes all 4, and both files are late, though `small` could have been in time.
- **Should a bought pass be allowed to sit idle without a warning?** That happens in three ways:
  - An uplink at 100s is booked at 40s, with `delay` 1 and `jitter` 60. A command would be in time 60 times in 61, but there's no plan (the open question in NOTES.md). The timeline says `no command reached the station in time`, just as if one had been sent and lost.
  - A pass at 300s with no uplink is booked at 180s. The last uplink is at 200s, but its plan was made at 170s, so the storm's data stays aboard.
  - A log that's due at 2000s went down at 200s to a station with `delay` 5000. An uplink at 1000s on a fast link is then bought, at 500s. The planner still waits for the slow report, which it knows will be late, and the log is complete at 5210s.
- **Should a station that's cut off for good count as delivering its data?** A fault has to end, so "for good" is `"end": 4000000000`. The station's file is then `complete at 4000001220s`, and if it has no deadline, the exit code is 0.
- **Is an hour too long between repeats of a report?** A pass ends at 110s, and its link is cut from 105s to 5300s. The report comes at 8820s, and misses a deadline of 8000s.
- **Are thousands of files in a month to be expected?** A log every ten minutes (4,320 files of 10 portions, in three priorities, each due in a week), with 1,000 passes of 35 slots, half of them uplinks, took 135s. README.md warns of this growth.

These three were settled by an earlier ticket, and are here only to show what they cost:
- An important log that a full recorder refused is still planned. It took all of the only pass, which sent nothing, while the log that was aboard stayed there.
- What's spoiled after the last plan stays aboard, even if a later pass is empty.
- Windows may overlap, so a pass that's listed twice by mistake doubles its station's capacity, with no warning.

## 2027-01-08, a second review, at acea902

Four more bugs: one in the weather's losses, two of memory, and a lost file that takes a very odd name. I found no plan that breaks a rule, and no panic. The three bugs above are still open.

### What I tried
- 15,000 random scenarios, with and without jitter, each compared with itself after one change: another pass, another uplink, a higher rate, a faster link, or another order of listing. None without faults sent anything twice, and after faults a last clear uplink always got all of the data down.
- Whether the weather and the links lose the share that they're given, over thousands of seeds.
- Two dozen months of README.md's size, with other priorities, deadlines, rates and weather.
- Real logs of 2 GB, one that's cut short while it's read, a write that fails partway, other ways to write `--logs` and `--out`, and logs that are named like the program's own files.

### Bugs, worst first
1. **The same weather loses more data if it's listed as consecutive faults.**

       {"portion_bytes": 100, "recorder_bytes": 3000,
        "files": [{"name": "a", "bytes": 3000}],
        "stations": [{"name": "s"}],
        "passes": [{"station": "s", "start": 10, "end": 11, "bytes_per_second": 5, "uplink": true},
                   {"station": "s", "start": 70, "end": 670, "bytes_per_second": 5}],
        "faults": [{"station": "s", "kind": "weather", "start": 60, "end": 720, "loss_percent": 30}]}

   Over seeds 1 to 1,000, that lost 30.2% of the frames. Now list the fault minute by minute, as a weather record would: 60 to 120, 120 to 180, and so on, each at 30%. It should still lose 30%, since no faults overlap, every second has the same weather, and README.md says that weather garbles `loss_percent` of the traffic. It lost **37.3%**, with no warning. The error is small if frames are much shorter than faults. With frames of 1,000 bytes at 1,200 a second, it lost 30% when listed by the minute, but **44%** by the second.

2. **Files that are given by `bytes` can take nearly their full size in memory, with no faults.** Take the scenario of the first review's bug 1, remove its fault, and give it 2,000 files with `"bytes": 1900000`. It should take a few megabytes: it has 4,000 portions and no real logs, and README.md gives 200 MB for a million. It took **3.2 GB**. One file with the same number of portions took 21 MB.

3. **A large real log takes twice its size in memory.** In that scenario, again with no fault, use `"files": [{"name": "a"}]`, and a log of 2 GB in `--logs`. README.md says to allow "the size of any real logs", so it should take about 2 GB. It took **3.8 GB**. The same amount in 20 logs took 2.0 GB.

4. **`--out` can silently drop a complete file that's named like one of its unfinished files.** That's unlikely, unless the logs come from the folder of a run that was killed.

       {"portion_bytes": 10, "recorder_bytes": 1000,
        "files": [{"name": ".a.af63dc4c8601ec8c.saving~", "bytes": 10}, {"name": "a", "bytes": 10}],
        "stations": [{"name": "s"}],
        "passes": [{"station": "s", "start": 100, "end": 110, "bytes_per_second": 4, "uplink": true}]}

   With `--out got`, it should save both files, or refuse the name. It called both complete and exited with 0, but got/complete/ held only `a`.

### For the owner to decide
README.md and NOTES.md don't rule these out, but they could hurt a user. I saw each one.

- **Should the most important log wait for the last pass of the month?** `flare` has priority 9 and no deadline, and two logs of priority 0 are due at 150s and 250s. Each fills a pass, and there are uplinks at 100s, 200s and 2,500,000s. `flare` gets the last one, so a storm there leaves it aboard. In a like case, the waiting log held room that cost another of priority 9 half of its portions.
- **Should a change that has no effect leave the luck alone?** Add to examples/storm.json a new station, with a pass from 10s to 20s that sends nothing. With the same seed, flare.log has two late portions in place of one. So two runs with one seed don't show what an extra pass is worth. In random runs, buying a pass that sat idle even turned exit code 0 into 1.
- **Should a link that's cut for 31 seconds cost a whole uplink?** The only uplink is at 10000s, with no delay, and its link is cut from 9970s to 10001s. All three copies of the command are lost, and nothing ever comes down, though the link was fine for hours before. A link that loses 50% cost 12% of uplinks.
- **Should marking a pass as an uplink ever leave it idle?** Two passes open at 100s. The first that's listed is at a station with `delay` 500, which no command can reach, and the second is an uplink. With `"uplink": false` the first carries its half of the log. With `true` it carries nothing, and the log is incomplete.
- **Should these likely slips be refused?** A file with `bytes` that's also in `--logs` is saved in complete/ as zeros, with exit code 0. A `deadline` before `recorded_at`, as when it's meant as a time allowed, just makes the file late.
- **Should README.md's five seconds and 200 MB come with a range?** These months have the same counts of passes, files and portions:
  - test/large.py's first, with 40% weather throughout in place of its faults, took 19s and 1.2 GB with `--summary`. Without that it took 1.6 GB, and printed 159 MB.
  - One with no faults, 1,000 uplinks of 900 slots, and five priorities, in which all files are recorded at 0 and one is due every 5,200s, took 37s. With no deadlines it took 4s.

# Reviews

## 2027-01-08, at a2eef94

Three bugs: one of memory, one of time, and a small one in `--out`. I found no wrong plan, wrong report, lost data or panic.

### What I tried
- 20,000 small random scenarios with bookings, reserves, overlapping passes, late commands, cut links and ties, against a separate second-by-second model written for this review. Every plan, pass, fate, total and exit code agreed.
- 1,000 more with real logs, jitter, lossy links and partial weather. Every saved file had the right bytes.
- The limits of times, rates and priorities; odd file names; JSON that's cut short, doubled or deeply nested; logs and folders behind links; pipes; the program's output as its input; and two runs with one `--out`.
- Months with large logs, thousands of files, and a link that's cut for good.

### Bugs, worst first
1. **Bad weather takes as much memory as the data that it spoils, even with no real logs.**

       {"portion_bytes": 1000000, "recorder_bytes": 6000000000,
        "files": [{"name": "a", "bytes": 6000000000}],
        "stations": [{"name": "s"}],
        "passes": [{"station": "s", "start": 100, "end": 700, "bytes_per_second": 10000000, "uplink": true}],
        "faults": [{"station": "s", "kind": "weather", "start": 101, "end": 700}]}

   That's one ten-minute pass at 80 Mbit/s, in a storm. It should take a few megabytes: it has 6,000 portions, and README.md gives 200 MB for a million, plus only the size of any real logs. It took **5.7 GB**, so a pass at 800 Mbit/s would need about 57 GB. With `equipment` in place of `weather`, it gave the same totals in 13 MB.

2. **A month at an X-band rate takes minutes.** Take the first scenario of test/large.py, and multiply `portion_bytes`, `recorder_bytes`, each `bytes` and each `bytes_per_second` by 1,024, which makes the links about 100 Mbit/s. It still has the 1,000 passes, 500 files and million portions for which README.md gives 5 seconds, and no real logs. It should take about as long as the original, which was 8s here, since it has the same counts of portions sent, retried and archived. It took **290s** (and 7.7 GB), with other runs on the machine. With no faults it still took 144s, so this isn't just bug 1.

3. **`--out` refuses an empty folder that's written as `DIR/.`.** Run `mkdir got; tmp/main examples/storm.json --logs examples/logs --out got/.`. It should save the files and exit with 1, as it does for `got` and `got/./`. It saved nothing, printed no report, and exited with 3: `can't save the files: "(an invalid path, such as one with a name that's empty, . or .., or contains a slash)"`.

### For the owner to decide
These follow README.md and NOTES.md, but could hurt a user. I saw each one.

- **Should a file that can't be finished in time make another miss its deadline too?** `big` has 10 portions due at 150s, and `small` has 2 due at 160s, at one priority. A pass at 100s has 4 slots, and the next is at 300s. `big` takes all 4, and both files are late, though `small` could have been in time.
- **Should a bought pass be allowed to sit idle without a warning?** That happens in three ways:
  - An uplink at 100s is booked at 40s, with `delay` 1 and `jitter` 60. A command would be in time 60 times in 61, but there's no plan (the open question in NOTES.md). The timeline says `no command reached the station in time`, just as if one had been sent and lost.
  - A pass at 300s with no uplink is booked at 180s. The last uplink is at 200s, but its plan was made at 170s, so the storm's data stays aboard.
  - A log that's due at 2000s went down at 200s to a station with `delay` 5000. An uplink at 1000s on a fast link is then bought, at 500s. The planner still waits for the slow report, which it knows will be late, and the log is complete at 5210s.
- **Should a station that's cut off for good count as delivering its data?** A fault has to end, so "for good" is `"end": 4000000000`. The station's file is then `complete at 4000001220s`, and if it has no deadline, the exit code is 0.
- **Is an hour too long between repeats of a report?** A pass ends at 110s, and its link is cut from 105s to 5300s. The report comes at 8820s, and misses a deadline of 8000s.
- **Are thousands of files in a month to be expected?** A log every ten minutes (4,320 files of 10 portions, in three priorities, each due in a week), with 1,000 passes of 35 slots, half of them uplinks, took 135s. README.md warns of this growth.

These three were settled by an earlier ticket, and are here only to show what they cost:
- An important log that a full recorder refused is still planned. It took all of the only pass, which sent nothing, while the log that was aboard stayed there.
- What's spoiled after the last plan stays aboard, even if a later pass is empty.
- Windows may overlap, so a pass that's listed twice by mistake doubles its station's capacity, with no warning.

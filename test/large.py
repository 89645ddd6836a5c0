#!/usr/bin/env python3
"""Runs a month of passes, with gigabytes of logs and frequent faults, through $PROGRAM."""
from month import FILES, GAP, PASSES, month
from runner import run

# Each of these runs exits with 1, since some deadlines can't be met.
scenario = month()
code, report, _ = run(scenario)
assert code == 1, code
assert "archived: 1,000,000 portions" in report, report[-300:]

# With an order in each gap, all of the recorder is kept for the top priority throughout.
room = {"priority": 4, "bytes": scenario["recorder_bytes"]}
orders = [{**room, "ordered_at": n * GAP} for n in range(PASSES)]
code, report, _ = run({**scenario, "reserves": [room] + orders})
assert code == 1, code
important = sum(file["priority"] == 4 for file in scenario["files"])
assert f"archived: {important * 2000:,} portions" in report, report[-900:]
assert report.count("turned away:") == 2 * (FILES - important)  # In the timeline and the summary.

# Each pass is booked 20 gaps ahead, apart from every tenth, which is booked as it opens.
passes = [
    {**window, "booked_at": max(window["start"] - (20 * GAP if n % 10 else 0), 0)}
    for n, window in enumerate(scenario["passes"])
]
code, report, _ = run({**scenario, "passes": passes})
assert code == 1, code
assert report.count(" is booked\n") == PASSES
assert "archived: 1,000,000 portions" in report, report[-300:]

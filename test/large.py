#!/usr/bin/env python3
"""Runs a month of passes, with gigabytes of logs and frequent faults, through $PROGRAM."""
import json
import os
import subprocess

from month import FILES, GAP, PASSES, month

scenario = month()


def report_of(scenario):
    with open("large.json", "w") as file:
        json.dump(scenario, file)
    run = subprocess.run([os.environ["PROGRAM"], "large.json"], stdout=subprocess.PIPE, text=True)
    assert run.returncode == 1, run.returncode  # Some deadlines can't be met.
    return run.stdout


report = report_of(scenario)
assert "archived: 1,000,000 portions" in report, report[-300:]

# With an order in each gap, all of the recorder is kept for the top priority throughout.
room = {"priority": 4, "bytes": scenario["recorder_bytes"]}
orders = [{**room, "ordered_at": n * GAP} for n in range(PASSES)]
report = report_of({**scenario, "reserves": [room] + orders})
important = sum(file["priority"] == 4 for file in scenario["files"])
assert f"archived: {important * 2000:,} portions" in report, report[-900:]
assert report.count("turned away:") == 2 * (FILES - important)  # In the timeline and the summary.

# Each pass is booked 20 gaps ahead, apart from every tenth, which is booked as it opens.
passes = [
    {**window, "booked_at": max(window["start"] - (20 * GAP if n % 10 else 0), 0)}
    for n, window in enumerate(scenario["passes"])
]
report = report_of({**scenario, "passes": passes})
assert report.count(" is booked\n") == PASSES
assert "archived: 1,000,000 portions" in report, report[-300:]

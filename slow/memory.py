#!/usr/bin/env python3
"""Measures the most memory that runs take. That depends on the machine, so it's run by hand:

    stet build && slow/memory.py tmp/main
"""
import json
import os
import random
import subprocess
import sys
import tempfile

PROGRAM = os.path.abspath(sys.argv[1])


def measure(scenario):
    """Returns a run's summary, and its peak in megabytes."""
    with open("scenario.json", "w") as file:
        json.dump(scenario, file)
    command = [PROGRAM, "scenario.json", "--summary", "--logs", "."]
    with subprocess.Popen(command, stdout=subprocess.PIPE, text=True) as run:
        summary = run.stdout.read()
        _, status, usage = os.wait4(run.pid, 0)
    assert os.waitstatus_to_exitcode(status) in (0, 1), status
    return summary, usage.ru_maxrss // (1 << 20 if sys.platform == "darwin" else 1 << 10)


def one_pass(files, portion_bytes=1_000_000, **fault):
    """Ten minutes with room for 6,000 portions, and any fault from the second second on."""
    window = {"station": "s", "start": 100, "end": 700}
    return {
        "portion_bytes": portion_bytes,
        "recorder_bytes": 6000 * portion_bytes,
        "files": files,
        "stations": [{"name": "s"}],
        "passes": [{**window, "bytes_per_second": 10 * portion_bytes, "uplink": True}],
        "faults": [{**window, "start": 101, **fault}] if fault else [],
    }


def a_storm_takes_what_broken_equipment_does():
    files = [{"name": "a", "bytes": 6_000_000_000}]
    summary, usual = measure(one_pass(files, kind="equipment"))
    stormy_summary, peak = measure(one_pass(files, kind="weather"))
    assert stormy_summary == summary and "archived: 10 portions" in summary, stormy_summary
    assert peak <= usual + 20, f"{peak} MB, against {usual}"


def no_fault_adds_to_the_memory(rng):
    """Some 600 MB go down, as real logs, as zeros or as both."""
    portion_bytes = rng.choice([100_000, 1_000_000, 5_000_000])
    real_share = rng.choice([0, 0.5, 1])
    files = []
    for n in range(60):
        size = rng.randrange(8_000_000, 12_000_000)
        with open(f"log{n}", "wb") as file:
            file.truncate(size)
        files.append({"name": f"log{n}", **({} if rng.random() < real_share else {"bytes": size})})

    _, usual = measure(one_pass(files, portion_bytes))
    for fault in [
        {"kind": "weather"},
        {"kind": "weather", "loss_percent": rng.randrange(20, 100)},
        {"kind": "equipment"},
        {"kind": "link"},
    ]:
        _, peak = measure(one_pass(files, portion_bytes, **fault))
        assert peak <= usual + 20, f"{peak} MB with {fault}, against {usual} with no fault"


def files_of_zeros_take_little(sizes):
    files = [{"name": f"log{n}", "bytes": size} for n, size in enumerate(sizes)]
    summary, peak = measure(one_pass(files))
    assert "archived: 4,000 portions" in summary, summary[-300:]
    assert peak <= 50, f"{peak} MB"


with tempfile.TemporaryDirectory() as folder:
    os.chdir(folder)
    a_storm_takes_what_broken_equipment_does()
    for seed in range(12):
        no_fault_adds_to_the_memory(random.Random(seed))
    files_of_zeros_take_little([1_900_000] * 2000)
    files_of_zeros_take_little(range(1_900_000, 1_902_000))

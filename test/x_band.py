#!/usr/bin/env python3
"""Runs links of 100 Mbit/s and more through $PROGRAM. They should cost what slow ones do."""
from month import month
from runner import run


def counts(summary):
    return [line for line in summary.splitlines() if line.startswith(("  sent:", "  archived:"))]


_, slow_summary, usual = run(month(), "--summary")

code, summary, seconds = run({
    "portion_bytes": 4_000_000,
    "recorder_bytes": 800_000_000_000,
    "files": [{"name": "a", "bytes": 800_000_000_000}],
    "stations": [{"name": "s"}],
    "passes": [{
        "station": "s", "start": 100, "end": 500, "bytes_per_second": 2_000_000_000, "uplink": True,
    }],
}, "--summary")
assert code == 0 and summary == """\
Files
  name  priority         bytes       archived  state
  a            0  800000000000  200000/200000  complete at 500s

Duplicate transmissions
  none

Late or missing data
  none

Totals
  sent: 200,000 portions, including 0 retries and 0 duplicates
  archived: 200,000 portions
  recorder: 800000000000 of 800000000000 bytes at its fullest, and 800000000000 at the end
""", summary
assert seconds <= usual / 2, f"one pass took {seconds:.0f}s, and a whole month {usual:.0f}s"

code, summary, seconds = run(month(scale=1024), "--summary")
assert code == 1 and counts(summary) == counts(slow_summary), summary[-300:]
assert "archived: 1,000,000 portions" in summary, summary[-300:]
assert seconds <= 3 * usual, f"the month took {seconds:.0f}s, against {usual:.0f}s"

{
  "portion_bytes": 4,
  "recorder_bytes": 1000,
  "files": [
    {"name": "a"},
    {"name": "b"},
    {"name": "c"},
    {"name": "d", "bytes": 3}
  ],
  "stations": [{"name": "s"}],
  "passes": [{"station": "s", "start": 100, "end": 107, "bytes_per_second": 4, "uplink": true}],
  "faults": [{"station": "s", "kind": "equipment", "start": 104, "end": 105}]
}

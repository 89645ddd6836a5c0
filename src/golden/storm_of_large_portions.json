{
  "portion_bytes": 1000000,
  "recorder_bytes": 6000000000,
  "files": [{"name": "a", "bytes": 6000000000}],
  "stations": [{"name": "s"}],
  "passes": [{"station": "s", "start": 100, "end": 700, "bytes_per_second": 10000000, "uplink": true}],
  "faults": [{"station": "s", "kind": "weather", "start": 101, "end": 700}]
}

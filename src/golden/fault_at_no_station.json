{
  "portion_bytes": 10,
  "recorder_bytes": 1000,
  "files": [{"name": "a", "bytes": 10}],
  "stations": [{"name": "s"}],
  "passes": [{"station": "s", "start": 100, "end": 110, "bytes_per_second": 2, "uplink": true}],
  "faults": [{"station": "troll", "kind": "weather", "start": 100, "end": 110}]
}

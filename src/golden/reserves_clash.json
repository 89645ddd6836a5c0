{
  "portion_bytes": 10,
  "recorder_bytes": 50,
  "reserves": [
    {"priority": 1, "bytes": 10, "ordered_at": 100},
    {"priority": 2, "bytes": 10, "ordered_at": 100},
    {"priority": 1, "bytes": 20, "ordered_at": 100}
  ],
  "files": [{"name": "a.log", "bytes": 10}],
  "stations": [{"name": "north"}],
  "passes": [{"station": "north", "start": 200, "end": 210, "bytes_per_second": 5, "uplink": true}]
}

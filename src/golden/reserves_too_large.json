{
  "portion_bytes": 10,
  "recorder_bytes": 50,
  "reserves": [
    {"priority": 1, "bytes": 30},
    {"priority": 2, "bytes": 21, "ordered_at": 100},
    {"priority": 1, "bytes": 0, "ordered_at": 101}
  ],
  "files": [{"name": "a.log", "bytes": 10}],
  "stations": [{"name": "north"}],
  "passes": [{"station": "north", "start": 200, "end": 210, "bytes_per_second": 5, "uplink": true}]
}

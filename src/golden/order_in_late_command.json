{
  "portion_bytes": 10,
  "recorder_bytes": 60,
  "reserves": [
    {"priority": 2, "bytes": 40, "ordered_at": 170},
    {"priority": 1, "bytes": 10, "ordered_at": 171}
  ],
  "files": [
    {"name": "a.log", "bytes": 30, "recorded_at": 204},
    {"name": "b.log", "bytes": 10, "recorded_at": 205},
    {"name": "flare.log", "bytes": 40, "priority": 2, "recorded_at": 250}
  ],
  "stations": [{"name": "north"}],
  "passes": [
    {"station": "north", "start": 200, "end": 210, "bytes_per_second": 5, "uplink": true},
    {"station": "north", "start": 300, "end": 310, "bytes_per_second": 8, "uplink": true}
  ],
  "faults": [{"station": "north", "start": 200, "end": 204, "kind": "equipment"}]
}

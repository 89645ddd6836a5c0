{
  "portion_bytes": 10,
  "recorder_bytes": 50,
  "reserves": [
    {"priority": 2, "bytes": 20, "ordered_at": 150},
    {"priority": 2, "bytes": 50, "ordered_at": 60},
    {"priority": 1, "bytes": 0, "ordered_at": 60},
    {"priority": 1, "bytes": 40},
    {"priority": 2, "bytes": 0, "ordered_at": 271}
  ],
  "files": [
    {"name": "a.log", "bytes": 20, "recorded_at": 150},
    {"name": "b.log", "bytes": 30, "recorded_at": 250}
  ],
  "stations": [{"name": "north"}],
  "passes": [
    {"station": "north", "start": 100, "end": 110, "bytes_per_second": 5, "uplink": true},
    {"station": "north", "start": 200, "end": 210, "bytes_per_second": 5, "uplink": true},
    {"station": "north", "start": 300, "end": 310, "bytes_per_second": 5, "uplink": true}
  ],
  "faults": [{"station": "north", "start": 100, "end": 110, "kind": "equipment"}]
}

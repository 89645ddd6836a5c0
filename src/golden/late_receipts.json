{
  "portion_bytes": 10,
  "recorder_bytes": 30,
  "files": [
    {"name": "a.log", "bytes": 30},
    {"name": "b.log", "bytes": 10, "recorded_at": 204},
    {"name": "c.log", "bytes": 20, "recorded_at": 205}
  ],
  "stations": [{"name": "north"}],
  "passes": [
    {"station": "north", "start": 100, "end": 110, "bytes_per_second": 5, "uplink": true},
    {"station": "north", "start": 200, "end": 210, "bytes_per_second": 5, "uplink": true},
    {"station": "north", "start": 300, "end": 310, "bytes_per_second": 5, "uplink": true}
  ],
  "faults": [{"station": "north", "start": 200, "end": 204, "kind": "equipment"}]
}

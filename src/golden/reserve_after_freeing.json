{
  "portion_bytes": 10,
  "recorder_bytes": 50,
  "reserves": [{"priority": 1, "bytes": 20}],
  "files": [
    {"name": "flare.log", "bytes": 30, "priority": 1},
    {"name": "a.log", "bytes": 30},
    {"name": "b.log", "bytes": 50, "recorded_at": 250}
  ],
  "stations": [{"name": "north"}],
  "passes": [
    {"station": "north", "start": 100, "end": 110, "bytes_per_second": 5, "uplink": true},
    {"station": "north", "start": 200, "end": 210, "bytes_per_second": 5, "uplink": true},
    {"station": "north", "start": 300, "end": 310, "bytes_per_second": 5, "uplink": true}
  ]
}

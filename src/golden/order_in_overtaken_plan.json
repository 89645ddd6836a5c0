{
  "portion_bytes": 10,
  "recorder_bytes": 40,
  "reserves": [
    {"priority": 1, "bytes": 10, "ordered_at": 0},
    {"priority": 1, "bytes": 30, "ordered_at": 200}
  ],
  "files": [{"name": "a.log", "bytes": 30, "recorded_at": 650}],
  "stations": [{"name": "north"}, {"name": "far", "delay": 500}],
  "passes": [
    {"station": "north", "start": 300, "end": 310, "bytes_per_second": 5, "uplink": true},
    {"station": "far", "start": 600, "end": 610, "bytes_per_second": 5, "uplink": true},
    {"station": "north", "start": 700, "end": 710, "bytes_per_second": 5}
  ]
}

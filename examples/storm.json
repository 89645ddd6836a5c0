{
  "portion_bytes": 100,
  "recorder_bytes": 3000,
  "files": [
    {"name": "plasma.csv", "priority": 3, "deadline": 9000},
    {"name": "flare.log", "bytes": 600, "priority": 2, "deadline": 3000},
    {"name": "thermal.log", "bytes": 1500, "priority": 1},
    {"name": "dust.log", "bytes": 1000, "recorded_at": 5000}
  ],
  "stations": [
    {"name": "kiruna", "delay": 20, "jitter": 10},
    {"name": "perth", "delay": 60, "jitter": 30, "loss_percent": 10, "duplicate_percent": 10},
    {"name": "troll", "delay": 600, "jitter": 120}
  ],
  "passes": [
    {"station": "kiruna", "start": 600, "end": 700, "bytes_per_second": 10, "uplink": true},
    {"station": "perth", "start": 2000, "end": 2080, "bytes_per_second": 10},
    {"station": "troll", "start": 2800, "end": 2920, "bytes_per_second": 5},
    {"station": "kiruna", "start": 4500, "end": 4600, "bytes_per_second": 10, "uplink": true},
    {"station": "perth", "start": 6200, "end": 6280, "bytes_per_second": 10, "uplink": true},
    {"station": "troll", "start": 7600, "end": 7760, "bytes_per_second": 5, "uplink": true},
    {"station": "kiruna", "start": 9400, "end": 9500, "bytes_per_second": 10, "uplink": true}
  ],
  "faults": [
    {"station": "perth", "kind": "weather", "start": 1500, "end": 2500, "loss_percent": 60},
    {"station": "troll", "kind": "link", "start": 2700, "end": 5000},
    {"station": "perth", "kind": "equipment", "start": 6000, "end": 6230}
  ]
}

{
  "portion_bytes": 10,
  "recorder_bytes": 1000,
  "files": [{"name": "a", "bytes": 300}],
  "stations": [{"name": "s", "delay": 5, "jitter": 20, "loss_percent": 20, "duplicate_percent": 30}],
  "passes": [
    {"station": "s", "start": 100, "end": 175, "bytes_per_second": 4, "uplink": true},
    {"station": "s", "start": 400, "end": 475, "bytes_per_second": 4, "uplink": true}
  ],
  "faults": [
    {"station": "s", "kind": "weather", "start": 100, "end": 160, "loss_percent": 40},
    {"station": "s", "kind": "equipment", "start": 131, "end": 134},
    {"station": "s", "kind": "weather", "start": 111, "end": 420, "loss_percent": 20},
    {"station": "s", "kind": "weather", "start": 160, "end": 175, "loss_percent": 60},
    {"station": "s", "kind": "weather", "start": 151, "end": 152, "loss_percent": 100},
    {"station": "s", "kind": "weather", "start": 400, "end": 475, "loss_percent": 10}
  ]
}

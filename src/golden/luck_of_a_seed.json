{
  "portion_bytes": 10,
  "recorder_bytes": 800,
  "files": [{"name": "a", "bytes": 800}],
  "stations": [{"name": "s"}],
  "passes": [
    {"station": "s", "start": 10, "end": 19, "bytes_per_second": 1, "uplink": true},
    {"station": "s", "start": 100, "end": 300, "bytes_per_second": 4}
  ],
  "faults": [
    {"station": "s", "kind": "weather", "start": 10, "end": 19, "loss_percent": 60},
    {"station": "s", "kind": "weather", "start": 10, "end": 19, "loss_percent": 20},
    {"station": "s", "kind": "weather", "start": 101, "end": 119, "loss_percent": 0},
    {"station": "s", "kind": "weather", "start": 121, "end": 160, "loss_percent": 40},
    {"station": "s", "kind": "equipment", "start": 130, "end": 137},
    {"station": "s", "kind": "equipment", "start": 170, "end": 177},
    {"station": "s", "kind": "weather", "start": 166, "end": 300, "loss_percent": 50}
  ]
}

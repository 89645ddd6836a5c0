{
  "portion_bytes": 1000,
  "recorder_bytes": 24000,
  "files": [{"name": "a", "bytes": 24000}],
  "stations": [{"name": "s"}],
  "passes": [
    {"station": "s", "start": 10, "end": 11, "bytes_per_second": 5, "uplink": true},
    {"station": "s", "start": 70, "end": 90, "bytes_per_second": 1200}
  ],
  "faults": [
    {"station": "s", "kind": "weather", "start": 70, "end": 71, "loss_percent": 30},
    {"station": "s", "kind": "weather", "start": 71, "end": 72, "loss_percent": 30},
    {"station": "s", "kind": "weather", "start": 72, "end": 73, "loss_percent": 30},
    {"station": "s", "kind": "weather", "start": 73, "end": 74, "loss_percent": 30},
    {"station": "s", "kind": "weather", "start": 74, "end": 75, "loss_percent": 30},
    {"station": "s", "kind": "weather", "start": 75, "end": 76, "loss_percent": 30},
    {"station": "s", "kind": "weather", "start": 76, "end": 77, "loss_percent": 30},
    {"station": "s", "kind": "weather", "start": 77, "end": 78, "loss_percent": 30},
    {"station": "s", "kind": "weather", "start": 78, "end": 79, "loss_percent": 30},
    {"station": "s", "kind": "weather", "start": 79, "end": 80, "loss_percent": 30},
    {"station": "s", "kind": "weather", "start": 80, "end": 81, "loss_percent": 30},
    {"station": "s", "kind": "weather", "start": 81, "end": 82, "loss_percent": 30},
    {"station": "s", "kind": "weather", "start": 82, "end": 83, "loss_percent": 30},
    {"station": "s", "kind": "weather", "start": 83, "end": 84, "loss_percent": 30},
    {"station": "s", "kind": "weather", "start": 84, "end": 85, "loss_percent": 30},
    {"station": "s", "kind": "weather", "start": 85, "end": 86, "loss_percent": 30},
    {"station": "s", "kind": "weather", "start": 86, "end": 87, "loss_percent": 30},
    {"station": "s", "kind": "weather", "start": 87, "end": 88, "loss_percent": 30},
    {"station": "s", "kind": "weather", "start": 88, "end": 89, "loss_percent": 30},
    {"station": "s", "kind": "weather", "start": 89, "end": 90, "loss_percent": 30}
  ]
}

{
  "portion_bytes": 100,
  "recorder_bytes": 3000,
  "files": [{"name": "a", "bytes": 3000}],
  "stations": [{"name": "s"}],
  "passes": [
    {"station": "s", "start": 10, "end": 11, "bytes_per_second": 5, "uplink": true},
    {"station": "s", "start": 70, "end": 670, "bytes_per_second": 5}
  ],
  "faults": [
    {"station": "s", "kind": "weather", "start": 60, "end": 120, "loss_percent": 30},
    {"station": "s", "kind": "weather", "start": 120, "end": 180, "loss_percent": 30},
    {"station": "s", "kind": "weather", "start": 180, "end": 240, "loss_percent": 30},
    {"station": "s", "kind": "weather", "start": 240, "end": 300, "loss_percent": 30},
    {"station": "s", "kind": "weather", "start": 300, "end": 360, "loss_percent": 30},
    {"station": "s", "kind": "weather", "start": 360, "end": 420, "loss_percent": 30},
    {"station": "s", "kind": "weather", "start": 420, "end": 480, "loss_percent": 30},
    {"station": "s", "kind": "weather", "start": 480, "end": 540, "loss_percent": 30},
    {"station": "s", "kind": "weather", "start": 540, "end": 600, "loss_percent": 30},
    {"station": "s", "kind": "weather", "start": 600, "end": 660, "loss_percent": 30},
    {"station": "s", "kind": "weather", "start": 660, "end": 720, "loss_percent": 30}
  ]
}

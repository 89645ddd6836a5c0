{
  "portion_bytes": 100,
  "recorder_bytes": 500,
  "files": [{"name": "a", "bytes": 500}],
  "stations": [{"name": "s"}],
  "passes": [
    {"station": "s", "start": 10, "end": 11, "bytes_per_second": 5, "uplink": true},
    {"station": "s", "start": 70, "end": 170, "bytes_per_second": 5}
  ],
  "faults": [
    {"station": "s", "kind": "weather", "start": 60, "end": 100, "loss_percent": 0},
    {"station": "s", "kind": "weather", "start": 100, "end": 101, "loss_percent": 100},
    {"station": "s", "kind": "weather", "start": 101, "end": 130, "loss_percent": 0},
    {"station": "s", "kind": "weather", "start": 130, "end": 149, "loss_percent": 0},
    {"station": "s", "kind": "weather", "start": 149, "end": 150, "loss_percent": 100},
    {"station": "s", "kind": "weather", "start": 150, "end": 170, "loss_percent": 0}
  ]
}

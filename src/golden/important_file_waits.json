{
  "portion_bytes": 10,
  "recorder_bytes": 1000,
  "files": [
    {"name": "flare", "bytes": 20, "priority": 9},
    {"name": "a", "bytes": 20, "deadline": 150},
    {"name": "b", "bytes": 20, "deadline": 250}
  ],
  "stations": [{"name": "s"}],
  "passes": [
    {"station": "s", "start": 100, "end": 110, "bytes_per_second": 2, "uplink": true},
    {"station": "s", "start": 200, "end": 210, "bytes_per_second": 2},
    {"station": "s", "start": 9000, "end": 9010, "bytes_per_second": 2}
  ]
}

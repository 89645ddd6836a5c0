{
  "portion_bytes": 10,
  "recorder_bytes": 1000,
  "files": [
    {"name": "big", "bytes": 100, "deadline": 150},
    {"name": "small", "bytes": 20, "deadline": 160}
  ],
  "stations": [{"name": "s"}],
  "passes": [
    {"station": "s", "start": 100, "end": 110, "bytes_per_second": 4, "uplink": true},
    {"station": "s", "start": 300, "end": 310, "bytes_per_second": 8, "uplink": true}
  ]
}

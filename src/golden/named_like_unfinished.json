{
  "portion_bytes": 10,
  "recorder_bytes": 1000,
  "files": [
    {"name": ".a.af63dc4c8601ec8c.saving~", "bytes": 10},
    {"name": "a", "bytes": 10}
  ],
  "stations": [{"name": "s"}],
  "passes": [{"station": "s", "start": 100, "end": 110, "bytes_per_second": 4, "uplink": true}]
}

{
  "portion_bytes": 10,
  "recorder_bytes": 1000,
  "files": [
    {"name": ".a.saving", "bytes": 10},
    {"name": "a.saving~.log", "bytes": 10}
  ],
  "stations": [{"name": "s.saving~"}],
  "passes": [{"station": "s.saving~", "start": 100, "end": 110, "bytes_per_second": 4, "uplink": true}]
}

{
  "portion_bytes": 10,
  "recorder_bytes": 60,
  "reserves": [{"priority": 2, "bytes": 30}],
  "files": [
    {"name": "survey.log", "bytes": 80},
    {"name": "flare.log", "bytes": 30, "priority": 2, "recorded_at": 50}
  ],
  "stations": [{"name": "north"}],
  "passes": [
    {"station": "north", "start": 100, "end": 110, "bytes_per_second": 5, "uplink": true},
    {"station": "north", "start": 200, "end": 210, "bytes_per_second": 5, "uplink": true}
  ]
}

{
  "portion_bytes": 100,
  "recorder_bytes": 1000,
  "reserves": [
    {"priority": 2, "bytes": 300},
    {"priority": 2, "bytes": 600, "ordered_at": 1000},
    {"priority": 2, "bytes": 0, "ordered_at": 3000}
  ],
  "files": [
    {"name": "survey.log", "bytes": 900},
    {"name": "flare.log", "bytes": 300, "priority": 2, "recorded_at": 400},
    {"name": "dust.log", "bytes": 700, "recorded_at": 2200},
    {"name": "storm.log", "bytes": 600, "priority": 2, "recorded_at": 2600}
  ],
  "stations": [{"name": "kiruna", "delay": 20}],
  "passes": [
    {"station": "kiruna", "start": 600, "end": 700, "bytes_per_second": 10, "uplink": true},
    {"station": "kiruna", "start": 2000, "end": 2100, "bytes_per_second": 10, "uplink": true},
    {"station": "kiruna", "start": 3400, "end": 3500, "bytes_per_second": 10, "uplink": true}
  ]
}

{
  "portion_bytes": 10,
  "recorder_bytes": 100,
  "reserves": [{"priority": 1, "bytes": 20}, {"priority": 2, "bytes": 30}],
  "files": [
    {"name": "flare.log", "bytes": 15, "priority": 2},
    {"name": "survey.log", "bytes": 54},
    {"name": "health.log", "bytes": 40, "priority": 1, "recorded_at": 10},
    {"name": "alarm.log", "bytes": 12, "priority": 3, "recorded_at": 20, "deadline": 105},
    {"name": "burst.log", "bytes": 10, "priority": 2, "recorded_at": 30}
  ],
  "stations": [{"name": "north"}],
  "passes": [{"station": "north", "start": 100, "end": 110, "bytes_per_second": 5, "uplink": true}]
}

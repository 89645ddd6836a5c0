{
  "portion_bytes": 10,
  "recorder_bytes": 200,
  "files": [{"name": "a.log", "bytes": 30}],
  "stations": [{"name": "north"}],
  "passes": [
    {"station": "north", "start": 1000, "end": 2000, "bytes_per_second": 1, "uplink": true},
    {"station": "north", "start": 3000, "end": 4000, "bytes_per_second": 1, "uplink": true}
  ],
  "faults": [
    {"station": "north", "start": 1000, "end": 1900, "kind": "equipment"},
    {"station": "north", "start": 3000, "end": 3899, "kind": "equipment"}
  ]
}

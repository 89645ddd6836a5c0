{
  "portion_bytes": 10,
  "recorder_bytes": 200,
  "files": [{"name": "a.log", "bytes": 30}],
  "stations": [{"name": "north"}],
  "passes": [
    {"station": "north", "start": 100, "end": 110, "bytes_per_second": 5, "uplink": true}
  ],
  "faults": [{"station": "north", "start": 100, "end": 101, "kind": "equipment"}]
}

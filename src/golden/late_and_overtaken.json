{
  "portion_bytes": 10,
  "recorder_bytes": 200,
  "files": [{"name": "a.log", "bytes": 90}],
  "stations": [{"name": "north"}, {"name": "south", "delay": 200}],
  "passes": [
    {"station": "north", "start": 500, "end": 510, "bytes_per_second": 5, "uplink": true},
    {"station": "south", "start": 600, "end": 610, "bytes_per_second": 5, "uplink": true}
  ],
  "faults": [{"station": "south", "start": 600, "end": 603, "kind": "equipment"}]
}

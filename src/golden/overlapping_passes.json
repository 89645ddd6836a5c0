{
  "portion_bytes": 10,
  "recorder_bytes": 200,
  "files": [{"name": "a.log", "bytes": 120}],
  "stations": [{"name": "north"}, {"name": "south"}, {"name": "east"}],
  "passes": [
    {"station": "north", "start": 100, "end": 110, "bytes_per_second": 5, "uplink": true},
    {"station": "south", "start": 102, "end": 112, "bytes_per_second": 5, "uplink": false},
    {"station": "east", "start": 104, "end": 114, "bytes_per_second": 5, "uplink": false}
  ],
  "faults": [{"station": "north", "start": 100, "end": 104, "kind": "equipment"}]
}

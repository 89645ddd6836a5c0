{
  "portion_bytes": 10,
  "recorder_bytes": 1000,
  "files": [{"name": "a", "bytes": 30, "deadline": 8000}],
  "stations": [
    {"name": "north"},
    {"name": "south"}
  ],
  "passes": [
    {"station": "north", "start": 100, "end": 110, "bytes_per_second": 3, "uplink": true},
    {"station": "south", "start": 1000, "end": 1010, "bytes_per_second": 2, "uplink": true}
  ],
  "faults": [{"station": "north", "kind": "link", "start": 105, "end": 5300}]
}

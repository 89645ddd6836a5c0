{
  "portion_bytes": 10,
  "recorder_bytes": 200,
  "files": [{"name": "a.log", "bytes": 50}],
  "stations": [{"name": "north"}, {"name": "south", "delay": 5}],
  "passes": [
    {"station": "north", "start": 100, "end": 110, "bytes_per_second": 3, "uplink": true},
    {"station": "south", "start": 300, "end": 310, "bytes_per_second": 5, "uplink": true, "booked_at": 285}
  ],
  "faults": [{"station": "south", "kind": "link", "start": 285, "end": 295}]
}

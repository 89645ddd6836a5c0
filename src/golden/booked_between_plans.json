{
  "portion_bytes": 10,
  "recorder_bytes": 200,
  "files": [{"name": "a.log", "bytes": 120}],
  "stations": [{"name": "north"}, {"name": "south"}],
  "passes": [
    {"station": "north", "start": 100, "end": 110, "bytes_per_second": 5, "uplink": true},
    {"station": "north", "start": 200, "end": 210, "bytes_per_second": 3, "uplink": true},
    {"station": "south", "start": 300, "end": 310, "bytes_per_second": 5, "booked_at": 150}
  ]
}

{
  "portion_bytes": 10,
  "recorder_bytes": 200,
  "files": [{"name": "a.log", "bytes": 80, "recorded_at": 70}],
  "stations": [{"name": "north"}, {"name": "south"}],
  "passes": [
    {"station": "south", "start": 400, "end": 410, "bytes_per_second": 2, "booked_at": 70},
    {"station": "south", "start": 300, "end": 310, "bytes_per_second": 2, "booked_at": 71},
    {"station": "north", "start": 200, "end": 210, "bytes_per_second": 2, "uplink": true, "booked_at": 70},
    {"station": "north", "start": 100, "end": 110, "bytes_per_second": 2, "uplink": true, "booked_at": 0}
  ]
}

{
  "portion_bytes": 10,
  "recorder_bytes": 200,
  "files": [{"name": "a.log", "bytes": 20}],
  "stations": [{"name": "north"}, {"name": "south"}],
  "passes": [
    {"station": "north", "start": 100, "end": 110, "bytes_per_second": 3, "uplink": true, "booked_at": 100}
  ]
}

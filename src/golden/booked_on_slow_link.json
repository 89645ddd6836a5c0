{
  "portion_bytes": 10,
  "recorder_bytes": 200,
  "files": [{"name": "a.log", "bytes": 50}],
  "stations": [{"name": "north"}, {"name": "south", "delay": 100}],
  "passes": [
    {"station": "north", "start": 210, "end": 220, "bytes_per_second": 3, "uplink": true},
    {"station": "south", "start": 300, "end": 310, "bytes_per_second": 5, "uplink": true, "booked_at": 195}
  ],
  "reserves": [{"priority": 2, "bytes": 30, "ordered_at": 190}]
}

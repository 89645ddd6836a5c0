{
  "portion_bytes": 10,
  "recorder_bytes": 200,
  "files": [
    {"name": "survey.log", "bytes": 40},
    {"name": "flare.log", "bytes": 30, "priority": 2, "deadline": 400}
  ],
  "stations": [{"name": "north"}, {"name": "south", "delay": 20}],
  "passes": [
    {"station": "north", "start": 100, "end": 110, "bytes_per_second": 5, "uplink": true},
    {"station": "south", "start": 300, "end": 310, "bytes_per_second": 4, "uplink": true, "booked_at": 150},
    {"station": "north", "start": 900, "end": 910, "bytes_per_second": 5, "uplink": true}
  ],
  "faults": [{"station": "north", "kind": "weather", "start": 101, "end": 110}]
}

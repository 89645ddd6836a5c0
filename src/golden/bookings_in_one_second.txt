Timeline
    0s  pass 1 (north) is booked
   70s  pass 2 (north) is booked
   70s  pass 4 (south) is booked
   70s  a.log is recorded: 8 portions
   70s  plan 1, to go up in pass 1 (north)
          pass 1 (north) 2/2: a.log[1-2]
          pass 2 (north) 2/2: a.log[3-4]
          pass 4 (south) 2/2: a.log[5-6]
   71s  pass 3 (south) is booked
  100s  pass 1 (north) follows plan 1: 2 sent, 2 caught
          uplink: plan 1 is aboard
          caught: a.log[1-2]
  110s  report of pass 1 (north): 2 portions archived
  170s  plan 2, to go up in pass 2 (north): as plan 1, except
          pass 3 (south) 2/2: a.log[5-6]
          pass 4 (south) 2/2: a.log[7-8]
  200s  pass 2 (north) follows plan 2: 2 sent, 2 caught
          uplink: plan 2 is aboard
          freed: a.log[1-2]
          caught: a.log[3-4]
  210s  report of pass 2 (north): 2 portions archived
  300s  pass 3 (south) follows plan 2: 2 sent, 2 caught
          caught: a.log[5-6]
  310s  report of pass 3 (south): 2 portions archived
  400s  pass 4 (south) follows plan 2: 2 sent, 2 caught
          caught: a.log[7-8]
  410s  report of pass 4 (south): 2 portions archived

Files
  name   priority  bytes  archived  state
  a.log         0     80       8/8  complete at 410s

Duplicate transmissions
  none

Late or missing data
  none

Totals
  sent: 8 portions, including 0 retries and 0 duplicates
  archived: 8 portions
  recorder: 80 of 200 bytes at its fullest, and 60 at the end

Timeline
    0s  a.log is recorded: 12 portions
   70s  plan 1, to go up in pass 1 (north)
          pass 1 (north) 5/5: a.log[1-5]
          pass 2 (north) 3/3: a.log[6-8]
  100s  pass 1 (north) follows plan 1: 5 sent, 5 caught
          uplink: plan 1 is aboard
          caught: a.log[1-5]
  110s  report of pass 1 (north): 5 portions archived
  150s  pass 3 (south) is booked
  170s  plan 2, to go up in pass 2 (north): as plan 1, except
          pass 3 (south) 4/5: a.log[9-12]
  200s  pass 2 (north) follows plan 2: 3 sent, 3 caught
          uplink: plan 2 is aboard
          freed: a.log[1-5]
          caught: a.log[6-8]
  210s  report of pass 2 (north): 3 portions archived
  300s  pass 3 (south) follows plan 2: 4 sent, 4 caught
          caught: a.log[9-12]
  310s  report of pass 3 (south): 4 portions archived

Files
  name   priority  bytes  archived  state
  a.log         0    120     12/12  complete at 310s

Duplicate transmissions
  none

Late or missing data
  none

Totals
  sent: 12 portions, including 0 retries and 0 duplicates
  archived: 12 portions
  recorder: 120 of 200 bytes at its fullest, and 70 at the end

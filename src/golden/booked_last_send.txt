Timeline
    0s  a.log is recorded: 5 portions
   70s  plan 1, to go up in pass 1 (north)
          pass 1 (north) 3/3: a.log[1-3]
  100s  pass 1 (north) follows plan 1: 3 sent, 3 caught
          uplink: plan 1 is aboard
          caught: a.log[1-3]
  110s  report of pass 1 (north): 3 portions archived
  285s  pass 2 (south) is booked
  285s  plan 2, to go up in pass 2 (south): as plan 1, except
          pass 2 (south) 2/5: a.log[4-5]
  300s  pass 2 (south) follows plan 2: 2 sent, 2 caught
          uplink: plan 2 is aboard
          freed: a.log[1-3]
          caught: a.log[4-5]
  315s  report of pass 2 (south): 2 portions archived

Files
  name   priority  bytes  archived  state
  a.log         0     50       5/5  complete at 315s

Duplicate transmissions
  none

Late or missing data
  none

Totals
  sent: 5 portions, including 0 retries and 0 duplicates
  archived: 5 portions
  recorder: 50 of 200 bytes at its fullest, and 20 at the end

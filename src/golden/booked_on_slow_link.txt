Timeline
    0s  a.log is recorded: 5 portions
  180s  plan 1, to go up in pass 1 (north)
          pass 1 (north) 3/3: a.log[1-3]
  195s  pass 2 (south) is booked
  195s  plan 2, to go up in pass 2 (south): as plan 1, except
          pass 2 (south) 2/5: a.log[4-5]
  210s  pass 1 (north) follows plan 1: 3 sent, 3 caught
          uplink: plan 1 is aboard
          caught: a.log[1-3]
  220s  report of pass 1 (north): 3 portions archived
  300s  pass 2 (south) follows plan 2: 2 sent, 2 caught
          uplink: plan 2 is aboard
          caught: a.log[4-5]
  410s  report of pass 2 (south): 2 portions archived

Files
  name   priority  bytes  archived  state
  a.log         0     50       5/5  complete at 410s

Duplicate transmissions
  none

Late or missing data
  none

Reserves
  30 bytes for priority 2, ordered at 190s: in force from 300s

By priority
  priority  portions  in time  late  still aboard  turned away  lost  peak bytes
         0         5        5     0             0            0     0          50

Totals
  sent: 5 portions, including 0 retries and 0 duplicates
  archived: 5 portions
  recorder: 50 of 200 bytes at its fullest, and 50 at the end

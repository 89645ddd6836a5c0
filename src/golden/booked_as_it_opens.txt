Timeline
    0s  a.log is recorded: 2 portions
  100s  pass 1 (north) is booked
  100s  plan 1, to go up in pass 1 (north)
          pass 1 (north) 2/3: a.log[1-2]
  100s  pass 1 (north) follows plan 1: 2 sent, 2 caught
          uplink: plan 1 is aboard
          caught: a.log[1-2]
  110s  report of pass 1 (north): 2 portions archived

Files
  name   priority  bytes  archived  state
  a.log         0     20       2/2  complete at 110s

Duplicate transmissions
  none

Late or missing data
  none

Totals
  sent: 2 portions, including 0 retries and 0 duplicates
  archived: 2 portions
  recorder: 20 of 200 bytes at its fullest, and 20 at the end

Timeline
    0s  a.log is recorded: 3 portions
   70s  plan 1, to go up in pass 1 (north)
          pass 1 (north) 3/5: a.log[1-3]
  100s  pass 1 (north) follows plan 1: 3 sent, 3 caught
          uplink: plan 1 is aboard at 101s
          caught: a.log[1-3]
  110s  report of pass 1 (north): 3 portions archived

Files
  name   priority  bytes  archived  state
  a.log         0     30       3/3  complete at 110s

Duplicate transmissions
  none

Late or missing data
  none

Totals
  sent: 3 portions, including 0 retries and 0 duplicates
  archived: 3 portions
  recorder: 30 of 200 bytes at its fullest, and 30 at the end

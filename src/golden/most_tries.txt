Timeline
     0s  a.log is recorded: 3 portions
   970s  plan 1, to go up in pass 1 (north)
           pass 1 (north) 3/100: a.log[1-3]
  1000s  pass 1 (north) has no plan: 0 sent, 0 caught
           uplink: plan 1 didn't get through
  2000s  report of pass 1 (north): 0 portions archived
  2970s  plan 2, to go up in pass 2 (north): as plan 1, except
           pass 2 (north) 3/100: a.log[1-3]
  3000s  pass 2 (north) follows plan 2: 3 sent, 3 caught
           uplink: plan 2 is aboard at 3899s
           caught: a.log[1-3]
  4000s  report of pass 2 (north): 3 portions archived

Files
  name   priority  bytes  archived  state
  a.log         0     30       3/3  complete at 4000s

Duplicate transmissions
  none

Late or missing data
  none

Totals
  sent: 3 portions, including 0 retries and 0 duplicates
  archived: 3 portions
  recorder: 30 of 200 bytes at its fullest, and 30 at the end

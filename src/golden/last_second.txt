Timeline
    0s  a.log is recorded: 12 portions
   70s  plan 1, to go up in pass 1 (north)
          pass 1 (north) 5/5: a.log[1-5]
          pass 2 (north) 5/5: a.log[6-10]
          pass 3 (north) 2/5: a.log[11-12]
  100s  pass 1 (north) has no plan: 0 sent, 0 caught
          uplink: plan 1 didn't get through
  110s  report of pass 1 (north): 0 portions archived
  170s  plan 2, to go up in pass 2 (north): as plan 1, except
          pass 2 (north) 5/5: a.log[1-5]
          pass 3 (north) 5/5: a.log[6-10]
  200s  pass 2 (north) follows plan 2: 0 sent, 0 caught
          uplink: plan 2 is aboard at 209s
  210s  report of pass 2 (north): 0 portions archived
  300s  pass 3 (north) follows plan 2: 5 sent, 5 caught
          caught: a.log[6-10]
  310s  report of pass 3 (north): 5 portions archived

Files
  name   priority  bytes  archived  state
  a.log         0    120      5/12  incomplete

Duplicate transmissions
  none

Late or missing data
  a.log is incomplete, and has no deadline
    still aboard: a.log[1-5,11-12]

Totals
  sent: 5 portions, including 0 retries and 0 duplicates
  archived: 5 portions
  recorder: 120 of 200 bytes at its fullest, and 120 at the end

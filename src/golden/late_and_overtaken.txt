Timeline
    0s  a.log is recorded: 9 portions
  370s  plan 1, to go up in pass 2 (south)
          pass 2 (south) 5/5: a.log[1-5]
  470s  plan 2, to go up in pass 1 (north): as plan 1, except
          pass 1 (north) 5/5: a.log[1-5]
          pass 2 (south) 4/5: a.log[6-9]
  500s  pass 1 (north) follows plan 2: 5 sent, 5 caught
          uplink: plan 2 is aboard
          caught: a.log[1-5]
  510s  report of pass 1 (north): 5 portions archived
  600s  pass 2 (south) follows plan 2: 4 sent, 2 caught
          uplink: plan 1 got through at 603s, but a newer one is aboard
          caught: a.log[8-9]
          missed: a.log[6-7]
  810s  report of pass 2 (south): 2 portions archived

Files
  name   priority  bytes  archived  state
  a.log         0     90       7/9  incomplete

Duplicate transmissions
  none

Late or missing data
  a.log is incomplete, and has no deadline
    still aboard: a.log[6-7]

Totals
  sent: 9 portions, including 0 retries and 0 duplicates
  archived: 7 portions
  recorder: 90 of 200 bytes at its fullest, and 90 at the end

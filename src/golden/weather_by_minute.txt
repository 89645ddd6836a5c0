Timeline
    0s  a is recorded: 30 portions
    0s  plan 1, to go up in pass 1 (s)
          pass 2 (s) 30/30: a[1-30]
   10s  pass 1 (s) follows plan 1: 0 sent, 0 caught
          uplink: plan 1 is aboard
   11s  report of pass 1 (s): 0 portions archived
   70s  pass 2 (s) follows plan 1: 30 sent, 23 caught
          caught: a[1,4-8,10-12,14-16,18-20,22-29]
          missed: a[2-3,9,13,17,21,30]
  670s  report of pass 2 (s): 23 portions archived

Files
  name  priority  bytes  archived  state
  a            0   3000     23/30  incomplete

Duplicate transmissions
  none

Late or missing data
  a is incomplete, and has no deadline
    still aboard: a[2-3,9,13,17,21,30]

Totals
  sent: 30 portions, including 0 retries and 0 duplicates
  archived: 23 portions
  recorder: 3000 of 3000 bytes at its fullest, and 3000 at the end

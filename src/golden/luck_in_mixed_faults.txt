Timeline
    0s  a is recorded: 30 portions
   45s  plan 1, to go up in pass 1 (s)
          pass 1 (s) 30/30: a[1-30]
  100s  pass 1 (s) follows plan 1: 29 sent, 13 caught
          uplink: plan 1 is aboard at 102s
          caught: a[1-5,8,10,14-15,17,22,24,28]
          missed: a[6-7,9,11-13,16,18-21,23,25-27,29]
  185s  report of pass 1 (s): 13 portions archived
  345s  plan 2, to go up in pass 2 (s): as plan 1, except
          pass 2 (s) 17/30: a[6-7,9,11-13,16,18-21,23,25-27,29-30]
  400s  pass 2 (s) follows plan 2: 17 sent, 15 caught
          uplink: plan 2 is aboard at 402s
          freed: a[1-5,8,10,14-15,17,22,24,28]
          caught: a[6-7,9,11-13,16,18-21,25,27,29-30]
          missed: a[23,26]
  485s  report of pass 2 (s): 15 portions archived

Files
  name  priority  bytes  archived  state
  a            0    300     28/30  incomplete

Duplicate transmissions
  none

Late or missing data
  a is incomplete, and has no deadline
    still aboard: a[23,26]

Totals
  sent: 46 portions, including 16 retries and 0 duplicates
  archived: 28 portions
  recorder: 300 of 1000 bytes at its fullest, and 170 at the end

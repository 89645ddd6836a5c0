Timeline
   0s  a is recorded: 24 portions
   0s  plan 1, to go up in pass 1 (s)
         pass 2 (s) 24/24: a[1-24]
  10s  pass 1 (s) follows plan 1: 0 sent, 0 caught
         uplink: plan 1 is aboard
  11s  report of pass 1 (s): 0 portions archived
  70s  pass 2 (s) follows plan 1: 24 sent, 14 caught
         caught: a[1,5,8,11-19,23-24]
         missed: a[2-4,6-7,9-10,20-22]
  90s  report of pass 2 (s): 14 portions archived

Files
  name  priority  bytes  archived  state
  a            0  24000     14/24  incomplete

Duplicate transmissions
  none

Late or missing data
  a is incomplete, and has no deadline
    still aboard: a[2-4,6-7,9-10,20-22]

Totals
  sent: 24 portions, including 0 retries and 0 duplicates
  archived: 14 portions
  recorder: 24000 of 24000 bytes at its fullest, and 24000 at the end

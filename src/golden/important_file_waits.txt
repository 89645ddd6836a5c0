Timeline
     0s  flare is recorded: 2 portions
     0s  a is recorded: 2 portions
     0s  b is recorded: 2 portions
    70s  plan 1, to go up in pass 1 (s)
           pass 1 (s) 2/2: a[1-2]
           pass 2 (s) 2/2: b[1-2]
           pass 3 (s) 2/2: flare[1-2]
   100s  pass 1 (s) follows plan 1: 2 sent, 2 caught
           uplink: plan 1 is aboard
           caught: a[1-2]
   110s  report of pass 1 (s): 2 portions archived
   200s  pass 2 (s) follows plan 1: 2 sent, 2 caught
           caught: b[1-2]
   210s  report of pass 2 (s): 2 portions archived
  9000s  pass 3 (s) follows plan 1: 2 sent, 2 caught
           caught: flare[1-2]
  9010s  report of pass 3 (s): 2 portions archived

Files
  name   priority  bytes  archived  state
  flare         9     20       2/2  complete at 9010s
  a             0     20       2/2  complete at 110s
  b             0     20       2/2  complete at 210s

Duplicate transmissions
  none

Late or missing data
  none

Totals
  sent: 6 portions, including 0 retries and 0 duplicates
  archived: 6 portions
  recorder: 60 of 1000 bytes at its fullest, and 60 at the end

Timeline
    0s  a is recorded: 80 portions
    0s  plan 1, to go up in pass 1 (s)
          pass 2 (s) 80/80: a[1-80]
   10s  pass 1 (s) follows plan 1: 0 sent, 0 caught
          uplink: plan 1 is aboard at 11s
   19s  report of pass 1 (s): 0 portions archived
  100s  pass 2 (s) follows plan 1: 80 sent, 47 caught
          caught: a[1-10,12,17,19,22,24-26,28,33-37,40-41,43,45,50,53-54,57-59,62-70,72-73,76,78-79]
          missed: a[11,13-16,18,20-21,23,27,29-32,38-39,42,44,46-49,51-52,55-56,60-61,71,74-75,77,80]
  300s  report of pass 2 (s): 47 portions archived

Files
  name  priority  bytes  archived  state
  a            0    800     47/80  incomplete

Duplicate transmissions
  none

Late or missing data
  a is incomplete, and has no deadline
    still aboard: a[11,13-16,18,20-21,23,27,29-32,38-39,42,44,46-49,51-52,55-56,60-61,71,74-75,77,80]

Totals
  sent: 80 portions, including 0 retries and 0 duplicates
  archived: 47 portions
  recorder: 800 of 800 bytes at its fullest, and 800 at the end

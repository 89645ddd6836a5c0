Timeline
    0s  a is recorded: 3 portions
    0s  b is recorded: 3 portions
    0s  c is recorded: 0 portions
    0s  d is recorded: 1 portion
   70s  plan 1, to go up in pass 1 (s)
          pass 1 (s) 7/7: a[1-3] b[1-3] d[1]
  100s  pass 1 (s) follows plan 1: 7 sent, 6 caught
          uplink: plan 1 is aboard
          caught: a[1-3] b[1,3] d[1]
          missed: b[2]
  107s  report of pass 1 (s): 6 portions archived

Files
  name  priority  bytes  archived  state
  a            0     10       3/3  complete at 107s
  b            0     10       2/3  incomplete
  c            0      0       0/0  empty
  d            0      3       1/1  complete at 107s

Duplicate transmissions
  none

Late or missing data
  b is incomplete, and has no deadline
    still aboard: b[2]

Totals
  sent: 7 portions, including 0 retries and 0 duplicates
  archived: 6 portions
  recorder: 23 of 1000 bytes at its fullest, and 23 at the end

Timeline
    0s  a.log is recorded: 5 portions
    0s  b.log is recorded: 4 portions
   70s  plan 1, to go up in pass 1 (north)
          pass 1 (north) 5/5: a.log[1-5]
          pass 2 (north) 4/5: b.log[1-4]
  100s  pass 1 (north) follows plan 1: 5 sent, 4 caught
          uplink: plan 1 is aboard
          caught: a.log[1,3-5]
          missed: a.log[2]
  110s  report of pass 1 (north): 4 portions archived
  170s  plan 2, to go up in pass 2 (north): as plan 1, except
          pass 2 (north) 5/5: a.log[2] b.log[1-4]
  200s  pass 2 (north) follows plan 2: 5 sent, 4 caught
          uplink: plan 2 is aboard at 202s
          freed: a.log[1,3-5]
          caught: a.log[2] b.log[2-4]
          missed: b.log[1]
  210s  report of pass 2 (north): 4 portions archived
  270s  plan 3, to go up in pass 3 (north): as plan 2, except
          pass 3 (north) 1/5: b.log[1]
  300s  pass 3 (north) follows plan 3: 1 sent, 1 caught
          uplink: plan 3 is aboard
          freed: a.log[2] b.log[2-4]
          caught: b.log[1]
  310s  report of pass 3 (north): 1 portion archived

Files
  name   priority  bytes  archived  state
  a.log         1     50       5/5  complete at 210s
  b.log         0     40       4/4  complete at 310s

Duplicate transmissions
  none

Late or missing data
  none

Totals
  sent: 11 portions, including 2 retries and 0 duplicates
  archived: 9 portions
  recorder: 90 of 200 bytes at its fullest, and 10 at the end

Timeline
    0s  a.log is recorded: 3 portions
   70s  plan 1, to go up in pass 1 (north)
          pass 1 (north) 3/5: a.log[1-3]
          pass 3 (north) 3/5: b.log[1] c.log[1-2]
  100s  pass 1 (north) follows plan 1: 3 sent, 3 caught
          uplink: plan 1 is aboard
          caught: a.log[1-3]
  110s  report of pass 1 (north): 3 portions archived
  170s  plan 2, to go up in pass 2 (north): as plan 1
  200s  pass 2 (north) follows plan 2: 0 sent, 0 caught
          uplink: plan 2 is aboard at 204s
          freed: a.log[1-3]
  204s  b.log is recorded: 1 portion, but the recorder has room for only 0
  205s  c.log is recorded: 2 portions
  210s  report of pass 2 (north): 0 portions archived
  270s  plan 3, to go up in pass 3 (north): as plan 2, except
          pass 3 (north) 2/5: c.log[1-2]
  300s  pass 3 (north) follows plan 3: 2 sent, 2 caught
          uplink: plan 3 is aboard
          caught: c.log[1-2]
  310s  report of pass 3 (north): 2 portions archived

Files
  name   priority  bytes  archived  state
  a.log         0     30       3/3  complete at 110s
  b.log         0     10       0/1  incomplete
  c.log         0     20       2/2  complete at 310s

Duplicate transmissions
  none

Late or missing data
  b.log is incomplete, and has no deadline
    lost to a full recorder: b.log[1]

Totals
  sent: 5 portions, including 0 retries and 0 duplicates
  archived: 5 portions
  recorder: 30 of 30 bytes at its fullest, and 20 at the end

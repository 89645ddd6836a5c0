Timeline
   70s  plan 1, to go up in pass 1 (north)
          pass 2 (north) 2/5: a.log[1-2]
          pass 3 (north) 3/5: b.log[1-3]
  100s  pass 1 (north) has no plan: 0 sent, 0 caught
          uplink: plan 1 didn't get through
  110s  report of pass 1 (north): 0 portions archived
  150s  a.log is recorded: 2 portions, but the recorder has room for only 1
          turned away: a.log[2]
  170s  plan 2, to go up in pass 2 (north): as plan 1
  200s  pass 2 (north) follows plan 2: 1 sent, 1 caught
          uplink: plan 2 is aboard
          caught: a.log[1]
  210s  report of pass 2 (north): 1 portion archived
  250s  b.log is recorded: 3 portions, but the recorder has room for only 2
          turned away: b.log[3]
  270s  plan 3, to go up in pass 3 (north): as plan 2
  300s  pass 3 (north) follows plan 3: 2 sent, 2 caught
          uplink: plan 3 is aboard
          freed: a.log[1]
          caught: b.log[1-2]
  310s  report of pass 3 (north): 2 portions archived

Files
  name   priority  bytes  archived  state
  a.log         0     20       1/2  incomplete
  b.log         0     30       2/3  incomplete

Duplicate transmissions
  none

Late or missing data
  a.log is incomplete, and has no deadline
    turned away: a.log[2]
  b.log is incomplete, and has no deadline
    turned away: b.log[3]

Reserves
  20 bytes for priority 2, ordered at 150s: in force from 200s
  50 bytes for priority 2, ordered at 60s: never in force
  0 bytes for priority 1, ordered at 60s: in force from 200s
  40 bytes for priority 1: in force from the start
  0 bytes for priority 2, ordered at 271s: never in force

By priority
  priority  portions  in time  late  still aboard  turned away  lost  peak bytes
         0         5        3     0             0            2     0          30

Totals
  sent: 3 portions, including 0 retries and 0 duplicates
  archived: 3 portions
  recorder: 30 of 50 bytes at its fullest, and 20 at the end

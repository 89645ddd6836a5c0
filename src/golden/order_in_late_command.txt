Timeline
  170s  plan 1, to go up in pass 1 (north)
          pass 2 (north) 8/8: flare.log[1-4] a.log[1-3] b.log[1]
  200s  pass 1 (north) follows plan 1: 0 sent, 0 caught
          uplink: plan 1 is aboard at 204s
  204s  a.log is recorded: 3 portions
  205s  b.log is recorded: 1 portion, but the recorder has room for only 0
          turned away: b.log[1]
  210s  report of pass 1 (north): 0 portions archived
  250s  flare.log is recorded: 4 portions, but the recorder has room for only 3
  270s  plan 2, to go up in pass 2 (north): as plan 1
  300s  pass 2 (north) follows plan 2: 6 sent, 6 caught
          uplink: plan 2 is aboard
          caught: flare.log[1-3] a.log[1-3]
  310s  report of pass 2 (north): 6 portions archived

Files
  name       priority  bytes  archived  state
  a.log             0     30       3/3  complete at 310s
  b.log             0     10       0/1  incomplete
  flare.log         2     40       3/4  incomplete

Duplicate transmissions
  none

Late or missing data
  b.log is incomplete, and has no deadline
    turned away: b.log[1]
  flare.log is incomplete, and has no deadline
    lost to a full recorder: flare.log[4]

Reserves
  40 bytes for priority 2, ordered at 170s: in force from 204s
  10 bytes for priority 1, ordered at 171s: in force from 300s

By priority
  priority  portions  in time  late  still aboard  turned away  lost  peak bytes
         2         4        3     0             0            0     1          30
         0         4        3     0             0            1     0          30

Totals
  sent: 6 portions, including 0 retries and 0 duplicates
  archived: 6 portions
  recorder: 60 of 60 bytes at its fullest, and 60 at the end

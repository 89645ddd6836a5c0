Timeline
    0s  survey.log is recorded: 8 portions, but the recorder has room for only 3
          turned away: survey.log[4-6]
   50s  flare.log is recorded: 3 portions
   70s  plan 1, to go up in pass 1 (north)
          pass 1 (north) 5/5: flare.log[1-3] survey.log[1-2]
          pass 2 (north) 5/5: survey.log[3-7]
  100s  pass 1 (north) follows plan 1: 5 sent, 5 caught
          uplink: plan 1 is aboard
          caught: flare.log[1-3] survey.log[1-2]
  110s  report of pass 1 (north): 5 portions archived
  170s  plan 2, to go up in pass 2 (north): as plan 1, except
          pass 2 (north) 1/5: survey.log[3]
  200s  pass 2 (north) follows plan 2: 1 sent, 1 caught
          uplink: plan 2 is aboard
          freed: survey.log[1-2] flare.log[1-3]
          caught: survey.log[3]
  210s  report of pass 2 (north): 1 portion archived

Files
  name        priority  bytes  archived  state
  survey.log         0     80       3/8  incomplete
  flare.log          2     30       3/3  complete at 110s

Duplicate transmissions
  none

Late or missing data
  survey.log is incomplete, and has no deadline
    turned away: survey.log[4-6]
    lost to a full recorder: survey.log[7-8]

Reserves
  30 bytes for priority 2: in force from the start

By priority
  priority  portions  in time  late  still aboard  turned away  lost  peak bytes
         2         3        3     0             0            0     0          30
         0         8        3     0             0            3     2          30

Totals
  sent: 6 portions, including 0 retries and 0 duplicates
  archived: 6 portions
  recorder: 60 of 60 bytes at its fullest, and 10 at the end

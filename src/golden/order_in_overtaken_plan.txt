Timeline
    70s  plan 1, to go up in pass 2 (far)
           pass 3 (north) 3/5: a.log[1-3]
   270s  plan 2, to go up in pass 1 (north): as plan 1
   300s  pass 1 (north) follows plan 2: 0 sent, 0 caught
           uplink: plan 2 is aboard
   310s  report of pass 1 (north): 0 portions archived
   600s  pass 2 (far) follows plan 2: 0 sent, 0 caught
           uplink: plan 1 got through, but a newer one is aboard
   650s  a.log is recorded: 3 portions, but the recorder has room for only 1
           turned away: a.log[2-3]
   700s  pass 3 (north) follows plan 2: 1 sent, 1 caught
           caught: a.log[1]
   710s  report of pass 3 (north): 1 portion archived
  1110s  report of pass 2 (far): 0 portions archived

Files
  name   priority  bytes  archived  state
  a.log         0     30       1/3  incomplete

Duplicate transmissions
  none

Late or missing data
  a.log is incomplete, and has no deadline
    turned away: a.log[2-3]

Reserves
  10 bytes for priority 1, ordered at 0s: never in force
  30 bytes for priority 1, ordered at 200s: in force from 300s

By priority
  priority  portions  in time  late  still aboard  turned away  lost  peak bytes
         0         3        1     0             0            2     0          10

Totals
  sent: 1 portion, including 0 retries and 0 duplicates
  archived: 1 portion
  recorder: 10 of 40 bytes at its fullest, and 10 at the end

Timeline
    0s  flare.log is recorded: 2 portions
    0s  survey.log is recorded: 6 portions, but the recorder has room for only 5
          turned away: survey.log[6]
   10s  health.log is recorded: 4 portions, but the recorder has room for only 2
          turned away: health.log[3]
   20s  alarm.log is recorded: 2 portions
   30s  burst.log is recorded: 1 portion, but the recorder has room for only 0
   70s  plan 1, to go up in pass 1 (north)
          pass 1 (north) 5/5: alarm.log[1-2] flare.log[1-2] burst.log[1]
  100s  pass 1 (north) follows plan 1: 4 sent, 4 caught
          uplink: plan 1 is aboard
          caught: alarm.log[1-2] flare.log[1-2]
  110s  report of pass 1 (north): 4 portions archived

Files
  name        priority  bytes  archived  state
  flare.log          2     15       2/2  complete at 110s
  survey.log         0     54       0/6  incomplete
  health.log         1     40       0/4  incomplete
  alarm.log          3     12       2/2  complete at 110s, late
  burst.log          2     10       0/1  incomplete

Duplicate transmissions
  none

Late or missing data
  survey.log is incomplete, and has no deadline
    still aboard: survey.log[1-5]
    turned away: survey.log[6]
  health.log is incomplete, and has no deadline
    still aboard: health.log[1-2]
    turned away: health.log[3]
    lost to a full recorder: health.log[4]
  alarm.log missed its deadline of 105s
    late: alarm.log[1-2]
  burst.log is incomplete, and has no deadline
    lost to a full recorder: burst.log[1]

Reserves
  20 bytes for priority 1: in force from the start
  30 bytes for priority 2: in force from the start

By priority
  priority  portions  in time  late  still aboard  turned away  lost  peak bytes
         3         2        0     2             0            0     0          12
         2         3        2     0             0            0     1          15
         1         4        0     0             2            1     1          20
         0         6        0     0             5            1     0          50

Totals
  sent: 4 portions, including 0 retries and 0 duplicates
  archived: 4 portions
  recorder: 97 of 100 bytes at its fullest, and 97 at the end

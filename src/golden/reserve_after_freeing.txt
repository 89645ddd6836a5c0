Files
  name       priority  bytes  archived  state
  flare.log         1     30       3/3  complete at 110s
  a.log             0     30       2/3  incomplete
  b.log             0     50       3/5  incomplete

Duplicate transmissions
  none

Late or missing data
  a.log is incomplete, and has no deadline
    lost to a full recorder: a.log[3]
  b.log is incomplete, and has no deadline
    turned away: b.log[4-5]

Reserves
  20 bytes for priority 1: in force from the start

By priority
  priority  portions  in time  late  still aboard  turned away  lost  peak bytes
         1         3        3     0             0            0     0          30
         0         8        5     0             0            2     1          30

Totals
  sent: 8 portions, including 0 retries and 0 duplicates
  archived: 8 portions
  recorder: 50 of 50 bytes at its fullest, and 30 at the end

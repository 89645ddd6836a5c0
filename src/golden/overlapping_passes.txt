Timeline
    0s  a.log is recorded: 12 portions
   70s  plan 1, to go up in pass 1 (north)
          pass 1 (north) 5/5: a.log[1-5]
          pass 2 (south) 5/5: a.log[6-10]
          pass 3 (east) 2/5: a.log[11-12]
  100s  pass 1 (north) follows plan 1: 3 sent, 3 caught
          uplink: plan 1 is aboard at 104s
          caught: a.log[1-3]
  102s  pass 2 (south) has no plan: 0 sent, 0 caught
  104s  pass 3 (east) follows plan 1: 2 sent, 2 caught
          caught: a.log[11-12]
  110s  report of pass 1 (north): 3 portions archived
  112s  report of pass 2 (south): 0 portions archived
  114s  report of pass 3 (east): 2 portions archived

Files
  name   priority  bytes  archived  state
  a.log         0    120      5/12  incomplete

Duplicate transmissions
  none

Late or missing data
  a.log is incomplete, and has no deadline
    still aboard: a.log[4-10]

Totals
  sent: 5 portions, including 0 retries and 0 duplicates
  archived: 5 portions
  recorder: 120 of 200 bytes at its fullest, and 120 at the end

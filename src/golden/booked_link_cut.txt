Timeline
    0s  a.log is recorded: 5 portions
   70s  plan 1, to go up in pass 1 (north)
          pass 1 (north) 3/3: a.log[1-3]
  100s  pass 1 (north) follows plan 1: 3 sent, 3 caught
          uplink: plan 1 is aboard
          caught: a.log[1-3]
  110s  report of pass 1 (north): 3 portions archived
  285s  pass 2 (south) is booked
  285s  plan 2, to go up in pass 2 (south): as plan 1, except
          pass 2 (south) 2/5: a.log[4-5]
  300s  pass 2 (south) follows plan 1: 0 sent, 0 caught
          uplink: no command reached the station in time
  315s  report of pass 2 (south): 0 portions archived

Files
  name   priority  bytes  archived  state
  a.log         0     50       3/5  incomplete

Duplicate transmissions
  none

Late or missing data
  a.log is incomplete, and has no deadline
    still aboard: a.log[4-5]

Totals
  sent: 3 portions, including 0 retries and 0 duplicates
  archived: 3 portions
  recorder: 50 of 200 bytes at its fullest, and 50 at the end

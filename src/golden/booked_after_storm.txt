Timeline
    0s  survey.log is recorded: 4 portions
    0s  flare.log is recorded: 3 portions
   70s  plan 1, to go up in pass 1 (north)
          pass 1 (north) 5/5: flare.log[1-3] survey.log[1-2]
          pass 3 (north) 2/5: survey.log[3-4]
  100s  pass 1 (north) follows plan 1: 5 sent, 0 caught
          uplink: plan 1 is aboard
          missed: flare.log[1-3] survey.log[1-2]
  110s  report of pass 1 (north): 0 portions archived
  150s  pass 2 (south) is booked
  250s  plan 2, to go up in pass 2 (south): as plan 1, except
          pass 2 (south) 4/4: flare.log[1-3] survey.log[1]
          pass 3 (north) 3/5: survey.log[2-4]
  300s  pass 2 (south) follows plan 2: 4 sent, 4 caught
          uplink: plan 2 is aboard
          caught: flare.log[1-3] survey.log[1]
  330s  report of pass 2 (south): 4 portions archived
  870s  plan 3, to go up in pass 3 (north): as plan 2
  900s  pass 3 (north) follows plan 3: 3 sent, 3 caught
          uplink: plan 3 is aboard
          freed: survey.log[1] flare.log[1-3]
          caught: survey.log[2-4]
  910s  report of pass 3 (north): 3 portions archived

Files
  name        priority  bytes  archived  state
  survey.log         0     40       4/4  complete at 910s
  flare.log          2     30       3/3  complete at 330s

Duplicate transmissions
  none

Late or missing data
  none

Totals
  sent: 12 portions, including 5 retries and 0 duplicates
  archived: 7 portions
  recorder: 70 of 200 bytes at its fullest, and 30 at the end

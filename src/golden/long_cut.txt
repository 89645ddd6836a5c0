Timeline
     0s  a is recorded: 3 portions
    70s  plan 1, to go up in pass 1 (north)
           pass 1 (north) 3/3: a[1-3]
   100s  pass 1 (north) follows plan 1: 3 sent, 3 caught
           uplink: plan 1 is aboard
           caught: a[1-3]
   970s  plan 2, to go up in pass 2 (south): as plan 1, except
           pass 2 (south) 2/2: a[1-2]
           counts pass 1 (north) as lost: its report is overdue
  1000s  pass 2 (south) follows plan 2: 2 sent, 2 caught
           uplink: plan 2 is aboard
           caught: a[1-2]
  1010s  report of pass 2 (south): 2 portions archived
  8820s  report of pass 1 (north): 1 portion archived

Files
  name  priority  bytes  archived  state
  a            0     30       3/3  complete at 8820s, late

Duplicate transmissions
  pass 2 (south): a[1-2]

Late or missing data
  a missed its deadline of 8000s
    late: a[3]

Totals
  sent: 5 portions, including 0 retries and 2 duplicates
  archived: 3 portions
  recorder: 30 of 1000 bytes at its fullest, and 30 at the end

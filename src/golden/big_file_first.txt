Timeline
    0s  big is recorded: 10 portions
    0s  small is recorded: 2 portions
   70s  plan 1, to go up in pass 1 (s)
          pass 1 (s) 4/4: big[1-4]
          pass 2 (s) 8/8: big[5-10] small[1-2]
  100s  pass 1 (s) follows plan 1: 4 sent, 4 caught
          uplink: plan 1 is aboard
          caught: big[1-4]
  110s  report of pass 1 (s): 4 portions archived
  270s  plan 2, to go up in pass 2 (s): as plan 1
  300s  pass 2 (s) follows plan 2: 8 sent, 8 caught
          uplink: plan 2 is aboard
          freed: big[1-4]
          caught: big[5-10] small[1-2]
  310s  report of pass 2 (s): 8 portions archived

Files
  name   priority  bytes  archived  state
  big           0    100     10/10  complete at 310s, late
  small         0     20       2/2  complete at 310s, late

Duplicate transmissions
  none

Late or missing data
  big missed its deadline of 150s
    late: big[5-10]
  small missed its deadline of 160s
    late: small[1-2]

Totals
  sent: 12 portions, including 0 retries and 0 duplicates
  archived: 12 portions
  recorder: 120 of 1000 bytes at its fullest, and 80 at the end

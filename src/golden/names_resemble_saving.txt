Files
  name           priority  bytes  archived  state
  .a.saving             0     10       1/1  complete at 110s
  a.saving~.log         0     10       1/1  complete at 110s

Duplicate transmissions
  none

Late or missing data
  none

Totals
  sent: 2 portions, including 0 retries and 0 duplicates
  archived: 2 portions
  recorder: 20 of 1000 bytes at its fullest, and 20 at the end

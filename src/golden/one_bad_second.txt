Files
  name  priority  bytes  archived  state
  a            0    500       3/5  incomplete

Duplicate transmissions
  none

Late or missing data
  a is incomplete, and has no deadline
    still aboard: a[2,4]

Totals
  sent: 5 portions, including 0 retries and 0 duplicates
  archived: 3 portions
  recorder: 500 of 500 bytes at its fullest, and 500 at the end

Files
  name  priority       bytes  archived  state
  a            0  6000000000   10/6000  incomplete

Duplicate transmissions
  none

Late or missing data
  a is incomplete, and has no deadline
    still aboard: a[11-6000]

Totals
  sent: 6,000 portions, including 0 retries and 0 duplicates
  archived: 10 portions
  recorder: 6000000000 of 6000000000 bytes at its fullest, and 6000000000 at the end

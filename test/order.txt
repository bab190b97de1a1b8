Order 1003: 140.00 from ann at 2026-03-16T09:21:00Z

Earned                Type   Channel     First contact  Last contact  Fading weight
2026-03-01T09:00:00Z  view   display                 -             -              -  beyond its limit of 1d
2026-03-02T09:00:00Z  click  social             140.00          0.00          20.00
2026-03-09T09:00:00Z  email  newsletter           0.00          0.00          40.00
2026-03-16T09:00:00Z  click  search               0.00        140.00          80.00
2026-03-16T09:20:00Z  click  referral                -             -              -  from a payment page
2026-03-23T09:00:00Z  email  newsletter              -             -              -  after the order

Returned 35.00 at 2026-04-20T15:00:00Z

Taken back            Type   Channel     First contact  Last contact  Fading weight
2026-03-02T09:00:00Z  click  social              35.00          0.00           5.00
2026-03-09T09:00:00Z  email  newsletter           0.00          0.00          10.00
2026-03-16T09:00:00Z  click  search               0.00         35.00          20.00

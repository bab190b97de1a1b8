2026-03: 245.49 ordered, 0.00 returned
Channel       Spend  First contact  ROAS  Last contact  ROAS  Fading weight  ROAS
search        40.00          60.00  1.50        140.00  3.50         100.00  2.50
newsletter     0.00          25.50     -         25.50     -          65.50     -
display       25.00           0.00  0.00         60.00  2.40          40.00  1.60
social        30.00         140.00  4.67          0.00  0.00          20.00  0.67
(no contact)   0.00          19.99     -         19.99     -          19.99     -
Total         95.00         245.49  2.58        245.49  2.58         245.49  2.58

2026-04: 0.00 ordered, 35.00 returned
Channel     Spend  First contact   ROAS  Last contact   ROAS  Fading weight   ROAS
social       0.00         -35.00      -          0.00      -          -5.00      -
newsletter   0.00           0.00      -          0.00      -         -10.00      -
search      10.00           0.00   0.00        -35.00  -3.50         -20.00  -2.00
Total       10.00         -35.00  -3.50        -35.00  -3.50         -35.00  -3.50

4 orders     245.49
Returned      35.00
Net revenue  210.49

Contacts on a path to an order      6
False referrals from payment pages  1
Beyond their time limit             1
With no order after them            2

Credit after returns (weight halves every 7d)
Channel       Time limit     Would claim  First contact  Last contact  Fading weight
search        30d                 165.00          60.00        105.00          80.00
newsletter    10d                 130.50          25.50         25.50          55.50
display       30d, views 1d        60.00           0.00         60.00          40.00
(no contact)                        0.00          19.99         19.99          19.99
social        28d                 105.00         105.00          0.00          15.00
Total                             460.50         210.49        210.49         210.49

Taken back by returns
Channel     First contact  Last contact  Fading weight
search               0.00         35.00          20.00
newsletter           0.00          0.00          10.00
social              35.00          0.00           5.00

Paths on which the methods disagree most

1. social > newsletter > search
105.00 in dispute, out of 105.00 from order 1003
Channel     First contact  Last contact  Fading weight
social             105.00          0.00          15.00
newsletter           0.00          0.00          30.00
search               0.00        105.00          60.00

2. search > display
60.00 in dispute, out of 60.00 from order 1002
Channel  First contact  Last contact  Fading weight
search           60.00          0.00          20.00
display           0.00         60.00          40.00

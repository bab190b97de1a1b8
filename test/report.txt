4 orders     245.49
Returned      35.00
Net revenue  210.49

Contacts on a path to an order      7
False referrals from payment pages  1
Beyond their time limit             0
With no order after them            2

Credit after returns (weight halves every 7d)
Channel       Time limit  Would claim  First contact  Last contact  Fading weight
search        30d              165.00          60.00        105.00          73.12
newsletter    30d              130.50          25.50         25.50          52.07
display       30d              165.00         105.00         60.00          52.03
(no contact)                     0.00          19.99         19.99          19.99
social        30d              105.00           0.00          0.00          13.28
Total                          565.50         210.49        210.49         210.49

Taken back by returns
Channel     First contact  Last contact  Fading weight
search               0.00         35.00          17.71
newsletter           0.00          0.00           8.85
display             35.00          0.00           4.01
social               0.00          0.00           4.43

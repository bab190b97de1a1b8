time,type,customer,order,amount
2026-03-16T09:21:00Z,order,ann,1003,140.00
2026-03-24T10:00:00Z,order,ann,1004,25.50
2026-03-10T20:00:00Z,order,bo,1002,60.00
2026-03-05T11:00:00Z,order,cy,1001,19.99
2026-04-20T15:00:00Z,return,ann,1003,35.00

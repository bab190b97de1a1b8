time,type,channel,amount
2026-03-01,spend,search,40.00
2026-03-01,spend,social,30.00
2026-03-01,spend,display,25.00
2026-04-01,spend,search,10.00

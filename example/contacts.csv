time,type,customer,channel,referrer
2026-03-01T09:00:00Z,view,ann,display,
2026-03-02T09:00:00Z,click,ann,social,https://www.instagram.com/
2026-03-09T09:00:00Z,email,ann,newsletter,
2026-03-16T09:00:00Z,click,ann,search,https://www.google.com/
2026-03-16T09:20:00Z,click,ann,referral,https://www.paypal.com/checkoutnow
2026-03-23T09:00:00Z,email,ann,newsletter,
2026-03-03T18:00:00Z,click,bo,search,https://www.bing.com/
2026-03-10T18:00:00Z,view,bo,display,
2026-03-12T08:00:00Z,email,bo,newsletter,
2026-03-20T12:00:00Z,click,dee,social,https://www.instagram.com/

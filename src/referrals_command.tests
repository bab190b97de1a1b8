// These tests ask the real `road order` which clicks came from a payment page.
import server/scenarios { CommandResult }
import ./commands { clicks_after_search, earnings, events_csv, road, rules_json }

test "a payment page earns nothing when it's written with more than its host" with scenarios {
  clicks = clicks_after_search([
    "paypal.com / referral,",
    "https://www.paypal.com/checkoutnow,",
    "referral,paypal.com / referral",
  ])

  expect earnings([clicks]) == [
    "search 80.00 80.00 80.00",
    "paypal.com / referral - - - from a payment page",
    "https://www.paypal.com/checkoutnow - - - from a payment page",
    "referral - - - from a payment page",
  ]
}

test "a page about a payment provider sends real buyers" with scenarios {
  page = "https://reviews.example/of/www.klarna.com"
  expect earnings([clicks_after_search(["{page},"])])
    == ["search 80.00 0.00 38.02", "{page} 0.00 80.00 41.98"]
}

test "payment pages outside .com, and in apps, earn nothing" with scenarios {
  rows = """
    2026-03-01T09:00:00Z,click,ann,paypal,,,
    2026-03-08T09:00:00Z,click,ann,search,https://notpaypal.de/,,
    2026-03-08T09:10:00Z,click,ann,referral,https://www.paypal.de/checkoutnow,,
    2026-03-08T09:11:00Z,click,ann,referral,android-app://com.paypal.android.p2pmobile/,,
    2026-03-08T09:12:00Z,click,ann,shop.app / referral,,,
    2026-03-08T09:13:00Z,click,ann,referral,https://payments.amazon.co.uk/checkout,,
    2026-03-08T09:21:00Z,order,ann,,,1,90.00
    """

  expect earnings([events_csv(rows)]) == [
    "paypal 90.00 0.00 30.00",
    "search 0.00 90.00 60.00",
    "referral - - - from a payment page",
    "referral - - - from a payment page",
    "shop.app / referral - - - from a payment page",
    "referral - - - from a payment page",
  ]
}

test "a payment page earns nothing when its address is percent-encoded" with scenarios {
  rows = """
    2026-03-01T09:00:00Z,click,ann,blog,https%3A%2F%2Fblog.example%2F%3Ffrom%3Dpaypal.com,,
    2026-03-08T09:00:00Z,click,ann,marketplace,https://shop.app/,,
    2026-03-08T09:10:00Z,click,ann,referral,https%3A%2F%2Fwww.paypal.com%2F,,
    2026-03-08T09:11:00Z,click,ann,referral,HTTP%3a%2f%2fcheckout.stripe.com%3A443%2Foff%3D10%,,
    2026-03-08T09:12:00Z,click,ann,https%3A%2F%2Fklarna.com,,,
    2026-03-08T09:21:00Z,order,ann,,,1,90.00
    """

  rules = rules_json(`{"not_payment_hosts": ["shop.app"]}`)
  expect earnings([rules, events_csv(rows)]) == [
    "blog 90.00 0.00 30.00",
    "marketplace 0.00 90.00 60.00",
    "referral - - - from a payment page",
    "referral - - - from a payment page",
    "https%3a%2f%2fklarna.com - - - from a payment page",
  ]
}

test "a payment page earns nothing when its address is partly encoded" with scenarios {
  clicks = clicks_after_search([
    "referral,https:%2F%2Fwww.paypal.com%2F",
    "referral,https%3A//www.paypal.com%2Fpay",
    "referral,https://www.paypal.com%2Fpay",
    "referral,https://www%2Epaypal%2Ecom/",
    "referral,paypal.com%2Fpay",
    "referral,https://a%2Fb@paypal.com/",
    "referral,https:%2F%2Fcheckout.stripe.com%2",
  ])

  rows = earnings([clicks])
  expect rows[0] == "search 80.00 80.00 80.00"
  expect rows[1..] == List.filled(7, Text("referral - - - from a payment page"))
}

test "a payment page earns nothing, whatever punctuation its label has" with scenarios {
  clicks = clicks_after_search([
    "1. Referral: paypal.com,",
    "Ref. https://www.paypal.com/,",
    "paypal.com;referral,",
    "source=paypal.com,",
    "Referral #2 paypal.com,",
    "paypal.com（参照）,",
    "referral,paypal.com（参照）",
    "referral,'https://www.paypal.com'",
  ])

  rows = earnings([clicks])
  expect rows[0] == "search 80.00 80.00 80.00"
  expect rows.count(row => row.ends_with(" - - - from a payment page")) == 8
}

test "a payment host doesn't count in a path or a query, or after another host" with scenarios {
  clicks = clicks_after_search([
    "referral,http://localhost/paypal.com",
    "referral,/cart?back=paypal.com",
    "referral,https:%2F%2Fblog.example%2F%3Ffrom=paypal.com",
    "v1.2 paypal.com,",
    "source=notpaypal.com,",
    "blog.example;https://paypal.com,",
  ])

  expect earnings([clicks]) == [
    "search 80.00 0.00 10.40",
    "referral 0.00 0.00 11.48",
    "referral 0.00 0.00 11.53",
    "referral 0.00 0.00 11.58",
    "v1.2 paypal.com 0.00 0.00 11.62",
    "source=notpaypal.com 0.00 0.00 11.67",
    "blog.example;https://paypal.com 0.00 80.00 11.72",
  ]
}

test "an app isn't a subdomain of the payment site that its name ends with" with scenarios {
  clicks = clicks_after_search([
    "referral,android-app://com.acme.shop.app/",
    "referral,https://pay.shop.app/",
    "referral,android-app://com.paypal.android.p2pmobile/",
  ])

  expect earnings([clicks]) == [
    "search 80.00 0.00 38.02",
    "referral 0.00 80.00 41.98",
    "referral - - - from a payment page",
    "referral - - - from a payment page",
  ]
}

test "an app is known under a label or encoded, and the rules can list one" with scenarios {
  clicks = clicks_after_search([
    "App: Android-App:%2F%2Fcom.acme.shop.app,",
    "referral,android-app://com.bank.mobile/",
  ])

  rules = rules_json(`{"payment_hosts": ["com.bank.mobile"]}`)
  expect earnings([rules, clicks]) == [
    "search 80.00 0.00 38.02",
    "app: android-app:%2f%2fcom.acme.shop.app 0.00 80.00 41.98",
    "referral - - - from a payment page",
  ]
}

test "an app and a site of one name are two contacts, in whichever order they come" with scenarios {
  site = "2026-03-02T00:00:00Z,click,ann,referral,com.acme.shop.app,,"
  app = "2026-03-02T00:00:00Z,click,ann,referral,android-app://com.acme.shop.app,,"
  clicks = each([site, app, site], [app, site, app]).join("\n")
  rows = "{clicks}\n2026-03-03T00:00:00Z,order,ann,,,1,80.00"
  expect earnings([events_csv(rows)])
    == ["referral - - - from a payment page", "referral 80.00 80.00 80.00"]
}

test "a name with no dot tells referrers apart, and can be a payment host" with scenarios {
  rows = """
    2026-03-01T00:00:00Z,click,ann,referral,http://localhost/a,,
    2026-03-01T00:00:00Z,click,ann,referral,http://ann@LOCALHOST:8080/b,,
    2026-03-01T00:00:00Z,click,ann,referral,http://intranet/a,,
    2026-03-01T00:00:00Z,click,ann,referral,,,
    2026-03-02T00:00:00Z,click,ann,referral,https://till/confirm,,
    2026-03-03T00:00:00Z,order,ann,,,1,90.00
    """

  expected = """
    Order 1: 90.00 from ann at 2026-03-03T00:00:00Z

    Earned                Type   Channel   First contact  Last contact  Fading weight
    2026-03-01T00:00:00Z  click  referral          90.00          0.00          30.00
    2026-03-01T00:00:00Z  click  referral           0.00          0.00          30.00
    2026-03-01T00:00:00Z  click  referral           0.00         90.00          30.00
    2026-03-02T00:00:00Z  click  referral              -             -              -  from a payment page

    """

  rules = rules_json(`{"payment_hosts":["till"]}`)
  expect road("order 1", [rules, events_csv(rows)]) == CommandResult {
    stdout: expected,
    stderr: "road: warning: left out 1 row that repeated a contact or an order\n",
  }
}

test "a name before an @ is a user's, except after a label or in a query" with scenarios {
  rows = """
    2026-03-01T00:00:00Z,click,ann,Email: ann.lee@paypal.com,,,
    2026-03-08T00:00:00Z,click,ann,referral,https://paypal.com@blog.example/,,
    2026-03-08T01:00:00Z,click,ann,referral,ann.lee@paypal.com,,
    2026-03-08T02:00:00Z,click,ann,referral,https://blog.example%2Fb@paypal.com/,,
    2026-03-08T03:00:00Z,click,ann,referral,https://paypal.com%2F%3Fto=ann@shop.example,,
    2026-03-09T00:00:00Z,order,ann,,,1,90.00
    """

  expected = """
    Order 1: 90.00 from ann at 2026-03-09T00:00:00Z

    Earned                Type   Channel                    First contact  Last contact  Fading weight
    2026-03-01T00:00:00Z  click  email: ann.lee@paypal.com          90.00          0.00          30.00
    2026-03-08T00:00:00Z  click  referral                            0.00         90.00          60.00
    2026-03-08T01:00:00Z  click  referral                               -             -              -  from a payment page
    2026-03-08T02:00:00Z  click  referral                               -             -              -  from a payment page
    2026-03-08T03:00:00Z  click  referral                               -             -              -  from a payment page

    """

  expect road("order 1", [events_csv(rows)]) == CommandResult { stdout: expected }
}

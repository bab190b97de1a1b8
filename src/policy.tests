import ./samples { click, day }

fn is_false_referral(address: Str) -> Bool {
  contact = Contact { ..click("referral", day(1)), referrer: hosts.host_of(address) }
  Policy {}.is_payment_referral(contact)
}

// These are written out, and not made from the list, so that a misspelling there is noticed.
const payment_pages = [
  "https://checkoutshopper-live.adyen.com/checkoutshopper/",
  "https://www.affirm.com/checkout/",
  "https://portal.afterpay.com/checkout/",
  "https://assets.braintreegateway.com/",
  "https://centinelapi.cardinalcommerce.com/V2/Cruise/StepUp",
  "https://pay.klarna.com/",
  "https://www.mollie.com/checkout/",
  "https://pay.amazon.com/",
  "https://pay.google.com/gp/p/",
  "https://pay.shopify.com/",
  "https://payments.amazon.com/checkout/",
  "https://www.paypal.com/checkoutnow",
  "https://checkout.stripe.com/c/pay/",
  "https://secure.worldpay.com/",
]

test "each known payment provider's page is recognized" {
  expect payment_pages.filter(page => not is_false_referral(page)) == []
}

test "each host on the list has a page in these tests" {
  for domain in known_payment_hosts {
    expect payment_pages.any(page => hosts.is_under(hosts.host_of(page), Set.of([domain])))
  }
}

test "the rest of a large site sends real buyers" {
  expect not is_false_referral(each("www.google.com", "www.amazon.com", "www.shopify.com", ""))
}

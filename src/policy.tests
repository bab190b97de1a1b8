import ./rules_file
import ./samples { click, day }

fn is_false_referral(address: Str, policy: Policy = Policy {}) -> Bool {
  contact = Contact { ..click("referral", day(1)), referrer: hosts.host_of(address) }
  policy.is_payment_referral(contact)
}

// These are written out, and not made from the list, so that a misspelling there is noticed.
const payment_pages = [
  "https://checkoutshopper-live.adyen.com/checkoutshopper/",
  "https://www.affirm.com/checkout/",
  "https://portal.afterpay.com/checkout/",
  "https://assets.braintreegateway.com/",
  "https://centinelapi.cardinalcommerce.com/V2/Cruise/StepUp",
  "https://pay.klarna.com/",
  "https://www.mollie.com/checkout/",
  "https://pay.amazon.com/",
  "https://pay.google.com/gp/p/",
  "https://pay.shopify.com/",
  "https://payments.amazon.com/checkout/",
  "https://www.paypal.com/checkoutnow",
  "https://checkout.stripe.com/c/pay/",
  "https://secure.worldpay.com/",
  "https://www.paypal.de/checkoutnow",
  "https://www.paypal.co.uk/checkoutnow",
  "https://www.paypal.fr/checkoutnow",
  "https://www.paypal.it/checkoutnow",
  "https://www.paypal.es/checkoutnow",
  "https://www.paypal.nl/checkoutnow",
  "https://www.paypal.ca/checkoutnow",
  "https://www.paypal.com.au/checkoutnow",
  "https://payments.amazon.co.uk/checkout/",
  "https://payments.amazon.de/checkout/",
  "https://shop.app/pay",
  "https://checkout.shopify.com/1/checkouts/",
  "android-app://com.paypal.android.p2pmobile/",
]

test "each known payment provider's page is recognized" {
  expect payment_pages.filter(page => not is_false_referral(page)) == []
}

test "each host on the list has a page in these tests" {
  for domain in known_payment_hosts {
    expect payment_pages.any(page => hosts.host_of(page).is_listed(Set.of([domain])))
  }
}

test "each page can be taken off the list, and takes no other with it" {
  freed = known_payment_hosts.map(domain => {
    without = rules_file.parse("\{\"not_payment_hosts\": [\"{domain}\"]}")
    payment_pages.filter(page => not is_false_referral(page, without))
  })

  expect freed.sorted() == payment_pages.map(page => List.filled(1, page)).sorted()
}

test "the rest of a large site sends real buyers" {
  expect not is_false_referral(each("www.google.com", "www.amazon.com", "www.shopify.com", ""))
  expect not is_false_referral(each("www.amazon.co.uk", "www.amazon.de", "myshop.app", "paypal"))
}

test "advertising on a payment host earns only once that host is off the list" {
  advert = click("display / klarna.com", day(1))
  expect Policy {}.is_payment_referral(advert)
  expect not rules_file.parse(`{"not_payment_hosts": ["klarna.com"]}`).is_payment_referral(advert)
}

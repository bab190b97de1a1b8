import ./hosts { Host }
import ./policy { Limits }
import ./samples { click, day, view }

test "a contact counts up to the instant of the order" {
  purchase = Purchase { at: day(40) }
  expect judge(click("search", day(40)), purchase, Policy {}) == :counts
  expect judge(click("search", day(40) + 1us), purchase, Policy {}) == :after_order
}

test "a contact counts up to its own channel's limit, which may be shorter for views" {
  purchase = Purchase { at: day(40) }
  social = Limits { usual: 7 * 24h, view: 24h }
  policy = Policy { channel_limits: Map.of_pairs([("social", social)]) }
  (oldest, make_view, channel) = each(
    (day(33), false, "social"),
    (day(39), true, "social"),
    (day(10), false, "search"),
    (day(10), true, "search"),
  )

  contact = if make_view { view(channel, oldest) } else { click(channel, oldest) }
  expect judge(contact, purchase, policy) == :counts
  expect judge(Contact { ..contact, at: oldest - 1us }, purchase, policy) == :expired
}

test "a repeat buyer's path starts just after their previous order" {
  contacts = [click("search", day(1)), click("social", day(2)), click("email", day(2) + 1us)]
  expect path_to(Purchase { at: day(2) }, contacts, Policy {}) == contacts[..2]
  expect path_to(Purchase { at: day(3), previous: day(2) }, contacts, Policy {}) == contacts[2..]
}

test "coming back from a payment page isn't a contact" {
  from_search = Contact { ..click("search", day(1)), referrer: Host { name: "www.google.com" } }
  from_payment = each(
    Contact { ..click("referral", day(2)), referrer: Host { name: "www.paypal.com" } },
    click("checkout.stripe.com", day(2)),
  )

  expect path_to(Purchase { at: day(2) }, [from_search, from_payment], Policy {}) == [from_search]
}

import ./credit
import ./orders { Amount, Order, Return }
import ./samples { click, day, view }

// What each contact on the path keeps of an order on day 30, under the three methods.
fn kept(
  amount: Amount,
  contacts: [Contact],
  previous: Moment? = none,
  returned: Amount = 0,
) -> List<Text> {
  order = Order {
    id: "A",
    at: day(30),
    amount,
    returns: [Return { at: day(31), amount: returned }],
  }

  policy = Policy { pass_on: Set.of([Text("direct"), "organic"]) }
  credit.share_out(order, previous, contacts, policy)
    .map(share => "{share.channel()} {share.kept.first} {share.kept.last} {share.kept.fading}")
}

test "shares go to the latest click or email that isn't listed" {
  path = [
    click("direct", day(1)),
    click("search", day(2)),
    view("direct", day(3)),
    Contact { at: day(4), kind: :email, channel: "newsletter" },
    view("display", day(5)),
    click("direct", day(6)),
    click("direct", day(7)),
  ]

  expect choose_receivers(path, Policy { pass_on: Set.of([Text("direct")]) })
    == [none, none, 1, none, none, 3, 3]
}

test "a contact with only views and listed channels before it keeps its shares" {
  expect kept(70, [view("display", day(9)), click("organic", day(16)), click("direct", day(23))])
    == ["display 70.00 0.00 10.00", "organic 0.00 0.00 20.00", "direct 0.00 70.00 40.00"]
}

test "an expired contact, a payment page and an earlier order's contact receive nothing" {
  (contact, previous) = each(
    (click("search", day(-1)), day(-9)),
    (click("paypal.com", day(9)), day(-9)),
    (click("search", day(9)), day(9)),
  )

  expect kept(5, [contact, click("direct", day(23))], previous) == ["direct 5.00 5.00 5.00"]
}

test "shares are passed over a payment page" {
  expect kept(5, [click("search", day(9)), click("paypal.com", day(16)), click("direct", day(23))])
    == ["search 5.00 5.00 5.00", "direct 0.00 0.00 0.00"]
}

fn equals() -> List<Contact> {
  [click("a", day(9)), click("b", day(9)), click("direct", day(9))]
}

test "shares are rounded before they're passed on" {
  // With direct's weight in place of its share, b would have 0.67.
  expect kept(1, equals()) == ["a 1.00 0.00 0.34", "b 0.00 1.00 0.66", "direct 0.00 0.00 0.00"]
}

test "a return is split by what's held after passing" {
  // Before passing, the three hold the same, and a would lose the cent.
  expect kept(3, equals(), returned: 0.01)
    == ["a 2.99 0.00 1.00", "b 0.00 2.99 1.99", "direct 0.00 0.00 0.00"]
}

test "the largest amount is passed on whole" {
  all: Amount = 92_233_720_368_547_758.07
  expect kept(all, [click("a", day(9)), click("direct", day(10)), click("organic", day(11))])[0]
    == "a {all} {all} {all}"
}

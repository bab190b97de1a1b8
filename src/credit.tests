import ./orders { Return }
import ./samples { click, day }

fn order_of(amount: Amount) -> Order { Order { id: "A", at: day(30), amount } }

const all_five = ByMethod { first: 5, last: 5, fading: 5 }

fn with_returns(amount: Amount, returned: [Amount]) -> Order {
  Order { ..order_of(amount), returns: returned.map(each => Return { at: day(90), amount: each }) }
}

fn kept_amounts(shares: [Share], method: Method) -> Text {
  shares.map(share => "{share.kept.under(method)}").join(" ")
}

fn earnings(shares: [Share], method: Method) -> Text {
  shares.map(share => "{share.earned.under(method)}").join(" ")
}

test "the methods favor the first contact, the last, and the recent ones" {
  contacts = [click("a", day(9)), click("b", day(16)), click("c", day(23))]
  shares = share_out(order_of(70), none, contacts, Policy {})
  expect earnings(shares, :first) == "70.00 0.00 0.00"
  expect earnings(shares, :last) == "0.00 0.00 70.00"
  expect earnings(shares, :fading) == "10.00 20.00 40.00"
}

test "weight fades smoothly between half-lives" {
  contacts = [click("a", day(9)), click("b", day(12) + 12h)]  // The weights are 1 and √2.
  expect earnings(share_out(order_of(1000), none, contacts, Policy {}), :fading) == "414.21 585.79"
}

test "fading weights are fine enough to share a very large order to the cent" {
  contacts = [click("a", day(9)), click("b", day(12) + 12h)]  // a gets √2 - 1 of it.
  expect earnings(share_out(order_of(100_000_000_000), none, contacts, Policy {}), :fading)
    == "41421356237.31 58578643762.69"
}

test "a cent that's left over goes to the earliest of equal contacts" {
  contacts = [click("a", day(9)), click("b", day(9)), click("c", day(9))]
  expect earnings(share_out(order_of(1), none, contacts, Policy {}), :fading) == "0.34 0.33 0.33"
}

test "an expired contact isn't first, and a late one isn't last" {
  contacts = [click("expired", day(-1)), click("a", day(9)), click("late", day(31))]
  expect share_out(order_of(5), none, contacts, Policy {})
    == [Share { contact: contacts[1], earned: all_five, kept: all_five }]
}

test "an order that no contact led to keeps its value" {
  expect share_out(order_of(5), none, [], Policy {})
    == [Share { contact: none, earned: all_five, kept: all_five }]
}

test "a path that's very many half-lives old is still weighed" {
  contacts = [click("a", day(1)), click("b", day(2)), click("c", day(2) + 1s)]
  shares = share_out(order_of(3), none, contacts, Policy { half_life: 1s })
  expect earnings(shares, :fading) == "0.00 1.00 2.00"
}

test "shares add up to any amount" (amount: Amount, days: List<u8>, half_life: HalfLife) {
  contacts = days.sorted().map(number => click("a", day(number)))
  shares = share_out(order_of(amount), none, contacts, Policy { half_life })
  for method in Method.all {
    expect shares.sum(share => share.earned.under(method)) == amount
  }
}

test "a return comes out of the original shares, though those contacts have expired since" {
  contacts = [click("a", day(9)), click("b", day(16)), click("c", day(23)), click("late", day(89))]
  shares = share_out(with_returns(70, [7]), none, contacts, Policy {})
  expect earnings(shares, :fading) == "10.00 20.00 40.00"
  expect kept_amounts(shares, :first) == "63.00 0.00 0.00"
  expect kept_amounts(shares, :last) == "0.00 0.00 63.00"
  expect kept_amounts(shares, :fading) == "9.00 18.00 36.00"
}

test "an order that's returned a cent at a time leaves every share at zero" {
  contacts = [click("a", day(9)), click("b", day(9)), click("c", day(9))]
  shares = share_out(with_returns(1, List.filled(100, Amount(0.01))), none, contacts, Policy {})
  expect kept_amounts(shares, :fading) == "0.00 0.00 0.00"
}

test "a free order can be returned" {
  shares = share_out(with_returns(0, [0]), none, [click("a", day(9))], Policy {})
  expect kept_amounts(shares, :fading) == "0.00"
}

test "one more return takes its amount, and gives no share anything" (
  parts: List<u16>,
  last_part: u16,
  rest: u16,
  days: List<u8>,
) {
  contacts = days.map(number => click("a", day(number % 31))).sorted_by(each => each.at)
  earlier = parts.map(cents => Amount(Money.units(cents)))
  latest = Amount(Money.units(last_part))
  amount = Amount(Money.units(parts.sum(cents => Int(cents)) + last_part + rest))
  before = share_out(with_returns(amount, earlier), none, contacts, Policy {})
  after = share_out(with_returns(amount, earlier + [latest]), none, contacts, Policy {})
  for method in Method.all {
    expect after.sum(share => share.kept.under(method)) == Money.units(rest)
    for index, share in after {
      expect 0 <= share.kept.under(method) <= before[index].kept.under(method)
    }
  }
}

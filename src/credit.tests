import ./samples { click, day }

fn order_of(amount: Amount) -> Order { Order { id: "A", at: day(30), amount } }

fn earnings(shares: [Share], method: Method) -> Text {
  shares.map(share => "{share.earned.under(method)}").join(" ")
}

test "the methods favor the first contact, the last, and the recent ones" {
  contacts = [click("a", day(9)), click("b", day(16)), click("c", day(23))]
  shares = share_out(order_of(70), none, contacts, Policy {})
  expect earnings(shares, :first) == "70.00 0.00 0.00"
  expect earnings(shares, :last) == "0.00 0.00 70.00"
  expect earnings(shares, :fading) == "10.00 20.00 40.00"
}

test "a cent that's left over goes to the earliest of equal contacts" {
  contacts = [click("a", day(9)), click("b", day(9)), click("c", day(9))]
  expect earnings(share_out(order_of(1), none, contacts, Policy {}), :fading) == "0.34 0.33 0.33"
}

test "an expired contact isn't first, and a late one isn't last" {
  contacts = [click("expired", day(-1)), click("a", day(9)), click("late", day(31))]
  expect share_out(order_of(5), none, contacts, Policy {})
    == [Share { contact: contacts[1], earned: ByMethod { first: 5, last: 5, fading: 5 } }]
}

test "an order that no contact led to keeps its value" {
  expect share_out(order_of(5), none, [], Policy {})
    == [Share { contact: none, earned: ByMethod { first: 5, last: 5, fading: 5 } }]
}

test "a path that's very many half-lives old is still weighed" {
  contacts = [click("a", day(1)), click("b", day(2)), click("c", day(2) + 1s)]
  shares = share_out(order_of(3), none, contacts, Policy { half_life: 1s })
  expect earnings(shares, :fading) == "0.00 1.00 2.00"
}

test "shares add up to any amount" (amount: Amount, days: List<u8>, half_life: HalfLife) {
  contacts = days.sorted().map(number => click("a", day(number)))
  shares = share_out(order_of(amount), none, contacts, Policy { half_life })
  for method in Method.all {
    expect shares.sum(share => share.earned.under(method)) == amount
  }
}

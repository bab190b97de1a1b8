import ./samples { click, day, view }

fn order_on(id: Str, number: Int) -> Order { Order { id, at: day(number), amount: 10 } }

fn paths_of(customer: Customer) -> List<Text> {
  customer.orders.map(order => {
    shares = customer.shares_of(order, Policy {})
    "{order.id}: {shares.map(share => Text(share.contact?.channel else "-")).join(" ")}"
  })
}

test "each of a repeat buyer's orders has its own path" {
  contacts = [click("late", day(9)), click("c", day(4)), click("b", day(2)), click("a", day(1))]
  customer = Customer(contacts, [order_on("Z", 6), order_on("X", 2), order_on("Y", 5)])
  expect paths_of(customer) == ["X: a b", "Y: c", "Z: -"]
}

test "orders at the same instant share a path" {
  customer = Customer([click("a", day(1))], [order_on("Y", 2), order_on("X", 2)])
  expect paths_of(customer) == ["X: a", "Y: a"]
}

test "contacts at the same instant go by kind and then by channel, and count once" {
  contacts = [click("b", day(1)), click("a", day(1)), view("z", day(1)), click("b", day(1))]
  expect paths_of(Customer(contacts, [order_on("X", 2)])) == ["X: z a b"]
}

test "even a free or a returned order uses up the contacts before it" {
  first = each(
    Order { ..order_on("X", 2), amount: 0 },
    Order { ..order_on("X", 2), returns: [orders.Return { at: day(2), amount: 10 }] },
  )

  expect paths_of(Customer([click("a", day(1))], [first, order_on("Y", 3)])) == ["X: a", "Y: -"]
}

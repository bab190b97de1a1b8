// Gathers the events from all the files into a History, by customer.
import ./contacts { Contact }
import ./currencies { OneCurrency }
import ./customer { Customer }
import ./events { BadInput, Doubts, Place, Transaction }
import ./history { History }
import ./orders { Figure, Money, Order, cents_of, total_of }
import ./return_matching { OrderRow, ReturnRow, cents_for, match_returns }
import ./spending { Spend }

// The events that have been read so far. Returns wait until the end, since their orders may be in a
// later file.
pub type Collector {
  contacts: Map<Text, List<Contact>> = Map(),
  orders: Map<Text, OrderRow> = Map(),
  returns: List<ReturnRow> = [],
  spending: List<Spend> = [],
  repeated_orders: Int = 0,
  doubts: List<Doubts> = [],
  currency: OneCurrency = OneCurrency(),
  all_amounts: Money = 0,  // While this fits, so does each channel's total.
}
  claim every id, row in @orders {
    row.order.id == id and row.order.returns.is_empty() and row.returned == 0
  }

pub fn Collector.new() -> Collector { Collector {} }

pub fn Collector.add_file(edit self, file: Str, text: Str) {
  doubts = events.read_each(file, text, (event, line) => match take event {
    :contacted(customer, contact) => @contacts.get_or_insert(customer, []).push(contact)
    :transacted(transaction, currency) =>
      @add_transaction(transaction, currency, Place { file, line })
  })

  @doubts.push(doubts)
}

fn Collector.add_transaction(
  edit self,
  take transaction: Transaction,
  currency: Str,
  take place: Place,
) {
  @currency.check(currency, place)
  match take transaction {
    :ordered(customer, order) => @add_order(OrderRow { customer, order, place })
    :returned(order_id, refund) => {
      @count_amount(refund.amount, place)
      @returns.push(ReturnRow { order_id, refund, place })
    }
    :spent(spend) => {
      @count_amount(spend.amount, place)
      @spending.push(spend)
    }
  }
}

// Every channel's export may list the same sale, so an order that's repeated exactly counts once.
fn Collector.add_order(edit self, take row: OrderRow) {
  require row.order.returns.is_empty(), row.returned == 0

  // A new order is kept, and no other is changed.
  claim if succeeds {
    @orders.get(old row.order.id) is some(kept)
      and kept.order == old row.order
      and kept.customer == old row.customer
  }

  claim every id: Text {
    if id != old row.order.id or (old @orders).has(id) { @orders.get(id) == (old @orders).get(id) }
  }

  if @orders.get(row.order.id) is some(earlier) {
    if earlier.customer != row.customer or earlier.order != row.order {
      problem = "order {row.order.id} has another time, customer or amount at {earlier.place}"
      fail BadInput { place: row.place, problem }
    }

    @repeated_orders += 1
    return
  }

  @count_amount(row.order.amount, row.place)
  @orders[row.order.id] = row
}

fn Collector.count_amount(edit self, amount: Money, place: Place) {
  @all_amounts = @all_amounts.checked_add(amount)
    else fail BadInput { place, problem: "the amounts are too large to add up" }
}

pub fn Collector.finish(take self) -> History {
  // Each order is there once, under its own buyer and with its own returns.
  claim if succeeds {
    result.total(:order_count) == (old @orders).size
      and result.total(:cents_ordered) == (old @orders).values().sum(row => row.order.amount.units)
  }

  claim if succeeds {
    every id, row in old @orders {
      result.customers.get(row.customer) is some(buyer) and any order in buyer.orders {
        order.id == id
          and order.at == row.order.at
          and order.amount == row.order.amount
          and cents_of(order.returns) == cents_for(id, old @returns)
      }
    }
  }

  claim if succeeds {
    is_permutation(
      result.stray_returns,
      (old @returns).filter(row => not (old @orders).has(row.order_id)),
    )
  }

  // Each customer has all of their own contacts, and nobody else's.
  claim if succeeds {
    every id, _ in old @contacts { result.customers.has(id) }
  }

  claim if succeeds {
    every id, customer in result.customers {
      every contact: Contact {
        customer.contacts.has(contact) == has_contact(old @contacts, id, contact)
      }
    }
  }

  claim if succeeds { result.spending == old @spending }

  var orders = take @orders
  stray_returns = match_returns(edit orders, take @returns)

  // A Customer drops repeated contacts once it has sorted them, which saves looking each one up as
  // it's read. So the repeats are the contacts that were read but not kept.
  var contacts_read = 0, contacts_kept = 0
  for _, theirs in @contacts { contacts_read += theirs.size }
  customers = gather(take @contacts, group_by_buyer(orders))
  for _, customer in customers { contacts_kept += customer.contacts.size }
  repeated_contacts = contacts_read - contacts_kept

  History {
    customers,
    stray_returns,
    spending: take @spending,
    repeated_rows: @repeated_orders + repeated_contacts,
    doubts: take @doubts,
  }
}

spec fn has_contact(contacts: Map<Text, List<Contact>>, id: Text, contact: Contact) -> Bool {
  contacts.get(id) is some(theirs) and theirs.has(contact)
}

fn group_by_buyer(orders: Map<Text, OrderRow>) -> Map<Text, List<Order>> {
  claim every figure: Figure {
    result.values().sum(each => total_of(each, figure))
      == orders.values().sum(row => row.order.figure(figure))
  }

  claim every _, row in orders {
    result.get(row.customer) is some(theirs) and theirs.has(row.order)
  }

  var by_buyer = Map<Text, List<Order>>()
  for _, row in orders {
    invariant every figure: Figure {
      by_buyer.values().sum(each => total_of(each, figure))
          + _rest.entry_list().sum(each => each.value.order.figure(figure))
        == orders.values().sum(each => each.order.figure(figure))
    }

    invariant every id, each in orders {
      _rest.has(id) or (by_buyer.get(each.customer) is some(theirs) and theirs.has(each.order))
    }

    by_buyer.get_or_insert(row.customer, []).push(row.order)
  }

  by_buyer
}

// Empties both maps as it goes, so that a large input isn't held twice.
fn gather(
  take contacts: Map<Text, List<Contact>>,
  take orders: Map<Text, List<Order>>,
) -> Map<Text, Customer> {
  claim every figure: Figure {
    result.values().sum(each => total_of(each.orders, figure))
      == (old orders).values().sum(each => total_of(each, figure))
  }

  claim every id, theirs in old orders {
    result.get(id) is some(customer) and is_permutation(customer.orders, theirs)
  }

  claim every id, customer in result {
    every contact: Contact {
      customer.contacts.has(contact) == has_contact(old contacts, id, contact)
    }
  }

  claim every id, _ in old contacts { result.has(id) }

  var customers = Map<Text, Customer>()
  while not (contacts.is_empty() and orders.is_empty()) {
    invariant every other: Text {
      if customers.has(other) {
        not contacts.has(other) and not orders.has(other)
      } else {
        contacts.get(other) == (old contacts).get(other)
          and orders.get(other) == (old orders).get(other)
      }
    }

    invariant every figure: Figure {
      customers.values().sum(each => total_of(each.orders, figure))
          + orders.values().sum(each => total_of(each, figure))
        == (old orders).values().sum(each => total_of(each, figure))
    }

    invariant every other, each in customers {
      if (old orders).get(other) is some(given) { is_permutation(each.orders, given) }
    }

    invariant every other, each in customers {
      every contact: Contact {
        each.contacts.has(contact) == has_contact(old contacts, other, contact)
      }
    }

    id = Text(
      if contacts.is_empty() {
        orders.key_at(orders.size - 1)
      } else {
        contacts.key_at(contacts.size - 1)
      }
    )
    customers[id] = Customer(contacts.swap_remove(id) else [], orders.swap_remove(id) else [])
  }

  customers
}

// Gathers the events from all the files by customer, and matches each return to its order.
import ./contacts { Contact }
import ./customer { Customer }
import ./display
import ./events { BadInput, Place }
import ./orders { Money, Order, Return }

pub data History {
  customers: Map<Text, Customer>,
  // Returns of orders that aren't in the input, as when an export starts after the order.
  stray_returns: List<ReturnRow>,
  repeated_rows: Int,
}

pub data ReturnRow { order_id: Text, refund: Return, place: Place }

// Says which rows were left out.
pub fn History.warnings(self) -> List<Text> {
  var warnings = List<Text>()
  if @repeated_rows > 0 {
    rows = @repeated_rows.with_noun("row", "rows")
    warnings.push("left out {rows} that repeated a contact or an order")
  }

  if @stray_returns.first() is some(first) {
    returns = @stray_returns.size.with_noun("return", "returns")
    worth = display.money(@stray_returns.sum(row => Money(row.refund.amount)))
    example = "The first is of order {first.order_id}, at {first.place}"
    warnings.push("left out {returns}, worth {worth}, with no order in the input. {example}")
  }

  warnings
}

data OrderRow { customer: Text, order: Order, place: Place, returned: Money = 0 }

// The events that have been read so far. Returns wait until the end, since their orders may be in a
// later file.
pub type Collector {
  contacts: Map<Text, List<Contact>> = Map(),
  orders: Map<Text, OrderRow> = Map(),
  returns: List<ReturnRow> = [],
  repeated_orders: Int = 0,
  all_amounts: Money = 0,  // While this fits, so does each channel's total.
}

pub fn Collector.new() -> Collector { Collector {} }

pub fn Collector.add_file(edit self, file: Str, text: Str) {
  events.read_each(file, text, (event, line) => match take event {
    :contacted(customer, contact) => @contacts.get_or_insert(customer, []).push(contact)
    :ordered(customer, order) =>
      @add_order(OrderRow { customer, order, place: Place { file, line } })
    :returned(order_id, refund) =>
      @add_return(ReturnRow { order_id, refund, place: Place { file, line } })
  })
}

// Every channel's export may list the same sale, so an order that's repeated exactly counts once.
fn Collector.add_order(edit self, take row: OrderRow) {
  if @orders.get(row.order.id) is some(earlier) {
    if earlier.customer != row.customer or earlier.order != row.order {
      problem = "order {row.order.id} has another time, customer or amount at {earlier.place}"
      fail BadInput { place: row.place, problem }
    }

    @repeated_orders += 1
    return
  }

  @count_amount(row.order.amount, row.place)
  @orders[row.order.id] = row
}

fn Collector.add_return(edit self, take row: ReturnRow) {
  @count_amount(row.refund.amount, row.place)
  @returns.push(row)
}

fn Collector.count_amount(edit self, amount: Money, place: Place) {
  @all_amounts = @all_amounts.checked_add(amount)
    else fail BadInput { place, problem: "the amounts are too large to add up" }
}

pub fn Collector.finish(take self) -> History {
  var returns = take @returns, orders = take @orders, contacts = take @contacts
  returns.sort_by(row => (row.refund.at, row.order_id[..], row.refund.amount))
  refuse_repeats(returns)

  var stray_returns = List<ReturnRow>()
  for row in take returns {
    if edit orders.get(row.order_id) is some(sold) {
      sold.add_return(row)
    } else {
      stray_returns.push(row)
    }
  }

  var orders_by_customer = Map<Text, List<Order>>()
  for _, row in orders {
    orders_by_customer.get_or_insert(row.customer, []).push(row.order)
    if not contacts.has(row.customer) { contacts[row.customer] = [] }
  }

  var customers = Map<Text, Customer>(), repeated_rows = @repeated_orders
  for id, theirs in take contacts {
    rows = theirs.size
    customer = Customer(theirs, orders_by_customer.swap_remove(id) else [])
    repeated_rows += rows - customer.contacts.size
    customers[id] = customer
  }

  History { customers, stray_returns, repeated_rows }
}

// Two equal rows may be one return that was exported twice, or two items that had the same price.
// Either guess could misstate revenue.
fn refuse_repeats(sorted: [ReturnRow]) {
  for index in 1..sorted.size {
    earlier = sorted[index - 1]
    row = sorted[index]
    if row.order_id == earlier.order_id and row.refund == earlier.refund {
      problem = "this repeats the return at {earlier.place}. Remove one, or add them up in one row"
      fail BadInput { place: row.place, problem }
    }
  }
}

fn OrderRow.add_return(edit self, row: ReturnRow) {
  if row.refund.at < @order.at {
    problem = "this return is earlier than order {@order.id}, at {@place}"
    fail BadInput { place: row.place, problem }
  }

  left = Money(@order.amount) - @returned
  if row.refund.amount > left {
    problem = "{row.refund.amount} is returned, but only {left} is left of order {@order.id}"
    fail BadInput { place: row.place, problem }
  }

  @returned += row.refund.amount
  @order.returns.push(row.refund)
}

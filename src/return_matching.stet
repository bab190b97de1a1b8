// Matches each return to its order, and refuses those that can't be right.
import ./events { BadInput, Place }
import ./orders { Money, Order, Return, cents_of }

pub data OrderRow { customer: Text, order: Order, place: Place, returned: Money = 0 }
pub data ReturnRow { order_id: Text, refund: Return, place: Place }

// Gives each return to its order, oldest first, and returns those whose order isn't there.
pub fn match_returns(
  edit orders: Map<Text, OrderRow>,
  take rows: List<ReturnRow>,
) -> List<ReturnRow> {
  proved require every _, row in orders { row.order.returns.is_empty() and row.returned == 0 }

  // Only the returns change, and each order gets its own, which are within its value.
  claim orders.keys() == (old orders).keys()
  claim every id, row in orders {
    row.customer == (old orders)[id].customer
      and row.order == Order { ..(old orders)[id].order, returns: row.order.returns }
  }

  claim if succeeds {
    every id, row in orders {
      cents_of(row.order.returns) == cents_for(id, old rows)
        and cents_of(row.order.returns) <= row.order.amount.units
    }
  }

  // The rest are set aside, and only those.
  claim if succeeds {
    is_permutation(result, (old rows).filter(row => not (old orders).has(row.order_id)))
  }

  rows.sort_by(row => (row.refund.at, row.order_id[..], row.refund.amount))
  refuse_repeats(rows)

  var strays = List<ReturnRow>()
  for done, row in rows {
    invariant orders.keys() == (old orders).keys()
    invariant every id, each in orders {
      each.customer == (old orders)[id].customer
        and each.order == Order { ..(old orders)[id].order, returns: each.order.returns }
    }

    invariant every id, each in orders {
      each.returned.units == cents_of(each.order.returns) == cents_for(id, rows[..done])
        and each.returned <= each.order.amount
    }

    invariant strays == rows[..done].filter(each => not (old orders).has(each.order_id))

    if edit orders.get(row.order_id) is some(sold) {
      sold.add_return(row)
    } else {
      strays.push(row)
    }
  }

  proof permutation_filter(rows, old rows, row => not (old orders).has(row.order_id))
  strays
}

// The cents that these rows return from one order.
pub spec fn cents_for(order_id: Text, rows: [ReturnRow]) -> Int {
  rows.sum(row => if row.order_id == order_id { row.refund.amount.units } else { 0 })
}

// Two equal rows may be one return that was exported twice, or two items that had the same price.
// Either guess could misstate revenue.
fn refuse_repeats(sorted: [ReturnRow]) {
  for index in 1..sorted.size {
    earlier = sorted[index - 1]
    row = sorted[index]
    if row.order_id == earlier.order_id and row.refund == earlier.refund {
      problem = "this repeats the return at {earlier.place}. Remove one, or add them up in one row"
      fail BadInput { place: row.place, problem }
    }
  }
}

fn OrderRow.add_return(edit self, row: ReturnRow) {
  if row.refund.at < @order.at {
    problem = "this return is earlier than order {@order.id}, at {@place}"
    fail BadInput { place: row.place, problem }
  }

  left = Money(@order.amount) - @returned
  if row.refund.amount > left {
    problem = "{row.refund.amount} is returned, but only {left} is left of order {@order.id}"
    fail BadInput { place: row.place, problem }
  }

  @returned += row.refund.amount
  @order.returns.push(row.refund)
}

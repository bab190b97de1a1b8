// Orders, and the money that they bring in.

pub type Money = Decimal(2)
pub type Amount = Money where it >= 0

pub data Return { at: Moment, amount: Amount }

pub data Order {
  id: Text,
  at: Moment,
  amount: Amount,
  returns: List<Return> = [],  // Oldest first.
}

pub spec fn cents_of(refunds: [Return]) -> Int { refunds.sum(refund => refund.amount.units) }

// What the report adds up about orders, so that one claim can cover all three.
pub type Figure = order_count | cents_ordered | cents_returned

pub spec fn Order.figure(self, figure: Figure) -> Int {
  match figure {
    :order_count => 1
    :cents_ordered => @amount.units
    :cents_returned => cents_of(@returns)
  }
}

pub spec fn total_of(orders: [Order], figure: Figure) -> Int {
  orders.sum(order => order.figure(figure))
}

pub fn Order.returned(self) -> Money {
  claim result.units == cents_of(@returns)

  @returns.sum(refund => Money(refund.amount))
}

pub fn Order.net(self) -> Money { Money(@amount) - @returned() }

// Orders, and the money that they bring in.

pub type Money = Decimal(2)
pub type Amount = Money where it >= 0

pub data Return { at: Moment, amount: Amount }

pub data Order {
  id: Text,
  at: Moment,
  amount: Amount,
  returns: List<Return> = [],  // Oldest first.
}

pub spec fn cents_of(refunds: [Return]) -> Int { refunds.sum(refund => refund.amount.units) }

pub spec fn cents_ordered(orders: [Order]) -> Int { orders.sum(order => order.amount.units) }

pub spec fn cents_returned(orders: [Order]) -> Int { orders.sum(order => cents_of(order.returns)) }

pub fn Order.returned(self) -> Money {
  claim result.units == cents_of(@returns)

  @returns.sum(refund => Money(refund.amount))
}

pub fn Order.net(self) -> Money { Money(@amount) - @returned() }

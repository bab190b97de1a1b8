// Orders, and the money that they bring in.

pub type Money = Decimal(2)
pub type Amount = Money where it >= 0

pub data Return { at: Moment, amount: Amount }

pub data Order {
  id: Text,
  at: Moment,
  amount: Amount,
  returns: List<Return> = [],  // Oldest first.
}

pub fn Order.returned(self) -> Money { @returns.sum(returned => Money(returned.amount)) }

pub fn Order.net(self) -> Money { Money(@amount) - @returned() }

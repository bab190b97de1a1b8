// Orders, and the money that they bring in.

pub type Money = Decimal(2)
pub type Amount = Money where it >= 0

pub data Order { id: Text, at: Moment, amount: Amount }

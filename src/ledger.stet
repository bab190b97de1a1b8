// Works out the figures in the statement: what each channel cost, earned and gave back, by period.
import time { Date }
import ./calendar { Calendar }
import ./credit { Share }
import ./customer { Customer }
import ./history { History }
import ./methods { ByMethod }
import ./orders { Money, Order }
import ./policy { Policy }
import ./spending { Spend }

// One channel's figures in one period.
pub data Line { spend: Money = 0, earned: ByMethod = ByMethod {}, returned: ByMethod = ByMethod {} }

pub fn Line.net(self) -> ByMethod { @earned.minus(@returned) }

pub fn Line.plus(self, other: Line) -> Line {
  Line {
    spend: @spend + other.spend,
    earned: @earned.plus(other.earned),
    returned: @returned.plus(other.returned),
  }
}

pub data Period { ordered: Money = 0, returned: Money = 0, lines: Map<Text, Line> = Map() }

// Each period is under its first day.
pub data Ledger { periods: Map<Date, Period> = Map() }

pub fn draw_up(history: History, policy: Policy, calendar: Calendar) -> Ledger {
  var ledger = Ledger {}
  for _, customer in history.customers { ledger.add_orders(customer, policy, calendar) }
  for spend in history.spending { ledger.add_spend(spend, calendar) }
  ledger
}

fn Ledger.add_orders(edit self, customer: Customer, policy: Policy, calendar: Calendar) {
  for order in customer.orders {
    // The returns are left for add_order, which needs to see what each one takes.
    @add_order(order, customer.shares_of(Order { ..order, returns: [] }, policy), calendar)
  }
}

fn Ledger.add_order(edit self, order: Order, shares: [Share], calendar: Calendar) {
  @periods.get_or_insert(calendar.period_of(:at(order.at)), Period {})
    .add_sale(order.amount, shares)

  var held = shares.map(share => share.earned)
  for refund in order.returns {
    left = credit.after_return(held, refund.amount)
    edit period = @periods.get_or_insert(calendar.period_of(:at(refund.at)), Period {})
    period.add_return(refund.amount, shares, held, left)
    held = left
  }
}

fn Period.add_sale(edit self, amount: Money, shares: [Share]) {
  @ordered += amount
  for share in shares {
    edit line = @lines.get_or_insert(share.channel(), Line {})
    line.earned = line.earned.plus(share.earned)
  }
}

// `held` and `left` are what each share had before the return, and after it.
fn Period.add_return(
  edit self,
  amount: Money,
  shares: [Share],
  held: [ByMethod],
  left: [ByMethod],
) {
  @returned += amount
  for index, share in shares {
    edit line = @lines.get_or_insert(share.channel(), Line {})
    line.returned = line.returned.plus(held[index].minus(left[index]))
  }
}

fn Ledger.add_spend(edit self, spend: Spend, calendar: Calendar) {
  edit period = @periods.get_or_insert(calendar.period_of(spend.when), Period {})
  period.lines.get_or_insert(spend.channel, Line {}).spend += spend.amount
}

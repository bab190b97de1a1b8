// Works out the figures in the statement: what each channel cost, earned and gave back, by period.
part ledger_lemmas

import time { Date }
import ./calendar { Calendar }
import ./credit { Share, earned_by, earned_under, is_for, kept_by, kept_under }
import ./customer { Customer, returns_change_no_earnings }
import ./history { History }
import ./holdings { Holdings, covers, held_after }
import ./methods { ByMethod, Method }
import ./orders { Money, Order, Return, cents_of }
import ./policy { Policy }
import ./spending { Spend }
import ./summary { kept_from }

// One channel's figures in one period.
pub data Line { spend: Money = 0, earned: ByMethod = ByMethod {}, returned: ByMethod = ByMethod {} }

pub fn Line.net(self) -> ByMethod {
  claim every method: Method {
    result.under(method).units == @earned.under(method).units - @returned.under(method).units
  }

  @earned.minus(@returned)
}

pub fn Line.plus(self, other: Line) -> Line {
  Line {
    spend: @spend + other.spend,
    earned: @earned.plus(other.earned),
    returned: @returned.plus(other.returned),
  }
}

pub data Period { ordered: Money = 0, returned: Money = 0, lines: Map<Text, Line> = Map() }

// The cents that a channel earned in the period, less those that it gave back.
pub spec fn Period.net(self, channel: Text, method: Method) -> Int {
  line = @lines.get(channel) else return 0
  line.earned.under(method).units - line.returned.under(method).units
}

pub spec fn Period.spend(self, channel: Text) -> Int {
  if @lines.get(channel) is some(line) { line.spend.units } else { 0 }
}

// Each period is under its first day.
pub data Ledger { periods: Map<Date, Period> = Map() }

// A channel's net over all the periods.
pub spec fn Ledger.net(self, channel: Text, method: Method) -> Int {
  @periods.values().sum(period => period.net(channel, method))
}

pub spec fn Ledger.spend(self, start: Date, channel: Text) -> Int {
  if @periods.get(start) is some(period) { period.spend(channel) } else { 0 }
}

// The cents that these rows spend on one channel in one period.
spec fn spent(rows: [Spend], start: Date, channel: Text, calendar: Calendar) -> Int {
  rows.sum(row => if row.channel == channel and calendar.period_of(row.when) == start {
    row.amount.units
  } else {
    0
  })
}

// Whether the report can share out all of this customer's orders.
spec fn can_share_out(customer: Customer, policy: Policy) -> Bool {
  every order in customer.orders { customer.shares_of(order, policy) returns _ }
}

// The cents of a channel's own shares, where `amounts` has one for each share.
spec fn part_of(channel: Text, shares: [Share], amounts: [Money]) -> Int {
  latest = shares.last() else return 0
  own = if is_for(latest, channel) and amounts.get(shares.size - 1) is some(amount) {
    amount.units
  } else {
    0
  }

  part_of(channel, shares[..shares.size - 1], amounts) + own
}

pub fn draw_up(history: History, policy: Policy, calendar: Calendar) -> Ledger {
  // A channel's net over all the periods is the very sum that summarize claims for its credit.
  spec customers = history.customers.values()
  claim if every customer in customers { can_share_out(customer, policy) } {
    every channel: Text, method: Method {
      result.net(channel, method) == customers.sum(each => kept_from(each, channel, method, policy))
    }
  }

  // Each cent of spend is in its own period, under its own channel, and nowhere else.
  claim every start: Date, channel: Text {
    result.spend(start, channel) == spent(history.spending, start, channel, calendar)
  }

  var ledger = Ledger {}
  for _, customer in history.customers {
    invariant if every each in customers { can_share_out(each, policy) } {
      every channel: Text, method: Method {
        ledger.net(channel, method)
            + _rest.entry_list().sum(each => kept_from(each.value, channel, method, policy))
          == customers.sum(each => kept_from(each, channel, method, policy))
      }
    }

    ledger.add_orders(customer, policy, calendar)
  }

  for done, spend in history.spending {
    invariant every start: Date, channel: Text {
      ledger.spend(start, channel) == spent(history.spending[..done], start, channel, calendar)
    }

    ledger.add_spend(spend, calendar)
  }

  ledger
}

fn Ledger.add_orders(edit self, customer: Customer, policy: Policy, calendar: Calendar) {
  claim if can_share_out(customer, policy) {
    every channel: Text, method: Method {
      @net(channel, method)
        == (old self).net(channel, method) + kept_from(customer, channel, method, policy)
    }
  }

  claim every start: Date, channel: Text {
    @spend(start, channel) == (old self).spend(start, channel)
  }

  for done, order in customer.orders {
    invariant if can_share_out(customer, policy) {
      every channel: Text, method: Method {
        @net(channel, method)
          == (old self).net(channel, method) + customer.orders[..done].sum(
            each => kept_by(channel, customer.shares_of(each, policy), method)
          )
      }
    }

    // The returns are left for add_order, which needs to see what each one takes.
    shares = customer.shares_of(Order { ..order, returns: [] }, policy)
    @add_order(order, shares, calendar)
    prove if can_share_out(customer, policy) {
      every channel: Text, method: Method {
        part_of(channel, shares, held_after(earned_under(shares, method), order.returns))
          == kept_by(channel, customer.shares_of(order, policy), method)
      }
    } by {
      same_as_reported(customer, order, policy)
    }
  }
}

fn Ledger.add_order(edit self, order: Order, shares: [Share], calendar: Calendar) {
  require order.returned() <= order.amount

  proved require every method: Method {
    order.amount.units == shares.sum(share => share.earned.under(method).units)
      and every share in shares { share.earned.under(method) >= 0 }
  }

  claim every channel: Text, method: Method {
    @net(channel, method)
      == (old self).net(channel, method)
        + part_of(channel, shares, held_after(earned_under(shares, method), order.returns))
  }

  claim every start: Date, channel: Text {
    @spend(start, channel) == (old self).spend(start, channel)
  }

  @periods.get_or_insert(calendar.period_of(:at(order.at)), Period {})
    .add_sale(order.amount, shares)

  prove every channel: Text, method: Method {
    part_of(channel, shares, earned_under(shares, method)) == earned_by(channel, shares, method)
  } by {
    part_is_sum(
      channel,
      shares,
      earned_under(shares, method),
      share => share.earned.under(method).units,
    )
  }

  if order.returns.is_empty() { return }

  // Each return is taken by itself, since each may be in another period.
  var held = Holdings(method => shares.map(share => share.earned.under(method)))
  for done, refund in order.returns {
    invariant every method: Method { held.under(method).size == shares.size }
    invariant every method: Method {
      held.under(method) == held_after(earned_under(shares, method), order.returns[..done])
    }

    invariant every method: Method { covers(held.under(method), cents_of(order.returns[done..])) }

    invariant every channel: Text, method: Method {
      @net(channel, method)
        == (old self).net(channel, method) + part_of(channel, shares, held.under(method))
    }

    invariant every start: Date, channel: Text {
      @spend(start, channel) == (old self).spend(start, channel)
    }

    left = held.after_returns([refund])
    edit period = @periods.get_or_insert(calendar.period_of(:at(refund.at)), Period {})
    period.add_return(refund.amount, shares, held, left)
    held = left
  }
}

fn Period.add_sale(edit self, amount: Money, shares: [Share]) {
  claim every channel: Text, method: Method {
    @net(channel, method) == (old self).net(channel, method) + earned_by(channel, shares, method)
  }

  claim every channel: Text { @spend(channel) == (old self).spend(channel) }

  @ordered += amount
  for done, share in shares {
    invariant every channel: Text, method: Method {
      @net(channel, method)
        == (old self).net(channel, method) + earned_by(channel, shares[..done], method)
    }

    invariant every channel: Text { @spend(channel) == (old self).spend(channel) }

    edit line = @lines.get_or_insert(share.channel(), Line {})
    line.earned = line.earned.plus(share.earned)
  }
}

// `held` and `left` are what each share had before the return, and after it.
fn Period.add_return(edit self, amount: Money, shares: [Share], held: Holdings, left: Holdings) {
  proved require every method: Method {
    held.under(method).size == shares.size and left.under(method).size == shares.size
  }

  claim every channel: Text, method: Method {
    @net(channel, method)
      == (old self).net(channel, method)
        - part_of(channel, shares, held.under(method))
        + part_of(channel, shares, left.under(method))
  }

  claim every channel: Text { @spend(channel) == (old self).spend(channel) }

  @returned += amount
  for index, share in shares {
    invariant every channel: Text, method: Method {
      @net(channel, method)
        == (old self).net(channel, method)
          - part_of(channel, shares[..index], held.under(method))
          + part_of(channel, shares[..index], left.under(method))
    }

    invariant every channel: Text { @spend(channel) == (old self).spend(channel) }

    edit line = @lines.get_or_insert(share.channel(), Line {})
    line.returned = line.returned.plus(held.of_share(index).minus(left.of_share(index)))
  }
}

fn Ledger.add_spend(edit self, spend: Spend, calendar: Calendar) {
  claim every start: Date, channel: Text {
    @spend(start, channel)
      == (old self).spend(start, channel)
        + if calendar.period_of(spend.when) == start and spend.channel == channel {
          spend.amount.units
        } else {
          0
        }
  }

  claim every channel: Text, method: Method {
    @net(channel, method) == (old self).net(channel, method)
  }

  @periods.get_or_insert(calendar.period_of(spend.when), Period {}).add_spend(spend)
}

fn Period.add_spend(edit self, spend: Spend) {
  claim every channel: Text, method: Method {
    @net(channel, method) == (old self).net(channel, method)
  }

  @lines.get_or_insert(spend.channel, Line {}).spend += spend.amount
}

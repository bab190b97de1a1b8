// Works out the figures in the report.
import ./credit { Share, earned_by, is_balanced, kept_by }
import ./customer { Customer }
import ./disputes { Routes }
import ./history { History }
import ./methods { Method }
import ./orders { Figure, Money, Order, total_of }
import ./policy { Policy }
import ./road { Verdict }
import ./totals { Totals }

pub data Summary {
  totals: Totals = Totals(),
  routes: Routes = Routes(),
  // What each channel would report by itself: the whole net value of every order that it touched.
  claimed: Map<Text, Money> = Map(),
  verdicts: Map<Verdict, Int> = Map(),  // How many contacts got each.
}

pub fn summarize(history: History, policy: Policy) -> Summary {
  // Each order is counted once, and so is each return.
  spec customers = history.customers.values()
  claim every figure: Figure {
    result.totals.figure(figure) == customers.sum(each => total_of(each.orders, figure))
  }

  // A channel's credit is its own shares of all the orders, and nothing else.
  claim every channel: Text, method: Method {
    result.totals.earned(channel, method)
        == customers.sum(each => earned_from(each, channel, method, policy))
      and result.totals.kept(channel, method)
        == customers.sum(each => kept_from(each, channel, method, policy))
  }

  var summary = Summary {}
  for _, customer in history.customers {
    invariant every figure: Figure {
      summary.totals.figure(figure)
          + _rest.entry_list().sum(each => total_of(each.value.orders, figure))
        == customers.sum(each => total_of(each.orders, figure))
    }

    invariant every channel: Text, method: Method {
      summary.totals.earned(channel, method)
          + _rest.entry_list().sum(each => earned_from(each.value, channel, method, policy))
        == customers.sum(each => earned_from(each, channel, method, policy))
    }

    invariant every channel: Text, method: Method {
      summary.totals.kept(channel, method)
          + _rest.entry_list().sum(each => kept_from(each.value, channel, method, policy))
        == customers.sum(each => kept_from(each, channel, method, policy))
    }

    summary.add_orders(customer, policy)
    summary.count_contacts(customer, policy)
  }

  summary
}

// The cents that a channel got from one customer's orders, and those that it kept.
spec fn earned_from(customer: Customer, channel: Text, method: Method, policy: Policy) -> Int {
  customer.orders.sum(order => earned_by(channel, customer.shares_of(order, policy), method))
}

pub spec fn kept_from(customer: Customer, channel: Text, method: Method, policy: Policy) -> Int {
  customer.orders.sum(order => kept_by(channel, customer.shares_of(order, policy), method))
}

fn Summary.add_orders(edit self, customer: Customer, policy: Policy) {
  claim every figure: Figure {
    @totals.figure(figure) == (old @totals).figure(figure) + total_of(customer.orders, figure)
  }

  claim every channel: Text, method: Method {
    @totals.earned(channel, method)
        == (old @totals).earned(channel, method) + earned_from(customer, channel, method, policy)
      and @totals.kept(channel, method)
        == (old @totals).kept(channel, method) + kept_from(customer, channel, method, policy)
  }

  for done, order in customer.orders {
    invariant every figure: Figure {
      @totals.figure(figure)
        == (old @totals).figure(figure) + total_of(customer.orders[..done], figure)
    }

    invariant every each in customer.orders[..done] { customer.shares_of(each, policy) returns _ }
    invariant every channel: Text, method: Method {
      @totals.earned(channel, method)
        == (old @totals).earned(channel, method) + customer.orders[..done].sum(
          each => earned_by(channel, customer.shares_of(each, policy), method)
        )
    }

    invariant every channel: Text, method: Method {
      @totals.kept(channel, method)
        == (old @totals).kept(channel, method) + customer.orders[..done].sum(
          each => kept_by(channel, customer.shares_of(each, policy), method)
        )
    }

    @add_order(order, customer.shares_of(order, policy))
  }
}

fn Summary.add_order(edit self, order: Order, shares: [Share]) {
  proved require every method: Method { is_balanced(shares, order, method) }

  @totals.add(order, shares)
  @routes.add(order, shares)
  net = order.net()
  for channel in Set.of(shares.filter_map(share => share.contact?.channel)) {
    @claimed.get_or_insert(channel, 0) += net
  }
}

fn Summary.count_contacts(edit self, customer: Customer, policy: Policy) {
  for contact in customer.contacts { @verdicts.increment(customer.verdict_on(contact, policy)) }
}

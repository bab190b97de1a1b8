// Works out the figures in the report.
import ./credit { Share, earned_by, is_balanced, kept_by }
import ./customer { Customer }
import ./disputes { Routes }
import ./history { History }
import ./methods { Method }
import ./orders { Money, Order, cents_ordered, cents_returned }
import ./policy { Policy }
import ./road { Verdict }
import ./totals { Totals }

pub data Summary {
  totals: Totals = Totals(),
  routes: Routes = Routes(),
  // What each channel would report by itself: the whole net value of every order that it touched.
  claimed: Map<Text, Money> = Map(),
  verdicts: Map<Verdict, Int> = Map(),  // How many contacts got each.
}

pub fn summarize(history: History, policy: Policy) -> Summary {
  // Each order is counted once, and so is each return.
  spec customers = history.customers.values()
  claim result.totals.order_count == customers.sum(each => each.orders.size)
  claim result.totals.ordered.units == customers.sum(each => cents_ordered(each.orders))
  claim result.totals.returned.units == customers.sum(each => cents_returned(each.orders))

  // A channel's credit is its own shares of all the orders, and nothing else.
  claim every channel: Text, method: Method {
    result.totals.earned(channel, method)
        == customers.sum(each => earned_from(each, channel, method, policy))
      and result.totals.kept(channel, method)
        == customers.sum(each => kept_from(each, channel, method, policy))
  }

  var summary = Summary {}
  for _, customer in history.customers {
    invariant summary.totals.order_count + _rest.entry_list().sum(each => each.value.orders.size)
      == customers.sum(each => each.orders.size)
    invariant summary.totals.ordered.units
        + _rest.entry_list().sum(each => cents_ordered(each.value.orders))
      == customers.sum(each => cents_ordered(each.orders))
    invariant summary.totals.returned.units
        + _rest.entry_list().sum(each => cents_returned(each.value.orders))
      == customers.sum(each => cents_returned(each.orders))
    invariant every channel: Text, method: Method {
      summary.totals.earned(channel, method)
          + _rest.entry_list().sum(each => earned_from(each.value, channel, method, policy))
        == customers.sum(each => earned_from(each, channel, method, policy))
    }

    invariant every channel: Text, method: Method {
      summary.totals.kept(channel, method)
          + _rest.entry_list().sum(each => kept_from(each.value, channel, method, policy))
        == customers.sum(each => kept_from(each, channel, method, policy))
    }

    summary.add_orders(customer, policy)
    summary.count_contacts(customer, policy)
  }

  summary
}

// The cents that a channel got from one customer's orders, and those that it kept.
spec fn earned_from(customer: Customer, channel: Text, method: Method, policy: Policy) -> Int {
  customer.orders.sum(order => earned_by(channel, customer.shares_of(order, policy), method))
}

spec fn kept_from(customer: Customer, channel: Text, method: Method, policy: Policy) -> Int {
  customer.orders.sum(order => kept_by(channel, customer.shares_of(order, policy), method))
}

fn Summary.add_orders(edit self, customer: Customer, policy: Policy) {
  claim @totals.order_count == old @totals.order_count + customer.orders.size
  claim @totals.ordered.units == old @totals.ordered.units + cents_ordered(customer.orders)
  claim @totals.returned.units == old @totals.returned.units + cents_returned(customer.orders)
  claim every channel: Text, method: Method {
    @totals.earned(channel, method)
        == (old @totals).earned(channel, method) + earned_from(customer, channel, method, policy)
      and @totals.kept(channel, method)
        == (old @totals).kept(channel, method) + kept_from(customer, channel, method, policy)
  }

  for done, order in customer.orders {
    invariant every each in customer.orders[..done] { customer.shares_of(each, policy) returns _ }
    invariant every channel: Text, method: Method {
      @totals.earned(channel, method)
        == (old @totals).earned(channel, method) + customer.orders[..done].sum(
          each => earned_by(channel, customer.shares_of(each, policy), method)
        )
    }

    invariant every channel: Text, method: Method {
      @totals.kept(channel, method)
        == (old @totals).kept(channel, method) + customer.orders[..done].sum(
          each => kept_by(channel, customer.shares_of(each, policy), method)
        )
    }

    @add_order(order, customer.shares_of(order, policy))
  }
}

fn Summary.add_order(edit self, order: Order, shares: [Share]) {
  proved require every method: Method { is_balanced(shares, order, method) }

  @totals.add(order, shares)
  @routes.add(order, shares)
  net = order.net()
  for channel in Set.of(shares.filter_map(share => share.contact?.channel)) {
    @claimed.get_or_insert(channel, 0) += net
  }
}

fn Summary.count_contacts(edit self, customer: Customer, policy: Policy) {
  for contact in customer.contacts { @verdicts.increment(customer.verdict_on(contact, policy)) }
}

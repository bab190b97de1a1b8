// Works out the figures in the report.
import ./credit { Share, is_balanced }
import ./customer { Customer }
import ./disputes { Routes }
import ./history { History }
import ./methods { Method }
import ./orders { Money, Order }
import ./policy { Policy }
import ./road { Verdict }
import ./totals { Totals }

pub data Summary {
  totals: Totals = Totals(),
  routes: Routes = Routes(),
  // What each channel would report by itself: the whole net value of every order that it touched.
  claimed: Map<Text, Money> = Map(),
  verdicts: Map<Verdict, Int> = Map(),  // How many contacts got each.
}

pub fn summarize(history: History, policy: Policy) -> Summary {
  var summary = Summary {}
  for _, customer in history.customers {
    for order in customer.orders { summary.add_order(order, customer.shares_of(order, policy)) }
    summary.count_contacts(customer, policy)
  }

  summary
}

fn Summary.add_order(edit self, order: Order, shares: [Share]) {
  proved require every method: Method { is_balanced(shares, order, method) }

  @totals.add(order, shares)
  @routes.add(order, shares)
  net = order.net()
  for channel in Set.of(shares.filter_map(share => share.contact?.channel)) {
    @claimed.get_or_insert(channel, 0) += net
  }
}

fn Summary.count_contacts(edit self, customer: Customer, policy: Policy) {
  for contact in customer.contacts { @verdicts.increment(customer.verdict_on(contact, policy)) }
}

// One customer's contacts and orders, in time order.
import ./contacts { Contact }
import ./credit { Share, earned_under }
import ./methods { Method }
import ./orders { Order }
import ./policy { Policy }
import ./road { Purchase, Verdict }

pub type Customer { pub readonly contacts: List<Contact>, pub readonly orders: List<Order> }
  claim every i in 0..@contacts.size {
    every j in 0..i { @contacts[j].at <= @contacts[i].at }
  }
  claim every i in 0..@orders.size {
    every j in 0..i { @orders[j].at <= @orders[i].at }
  }

// Takes contacts and orders in any order. A contact that's given twice is kept once.
pub fn Customer.new(take contacts: List<Contact>, take orders: List<Order>) -> Customer {
  // Nothing is lost, made up or repeated.
  claim every contact: Contact { result.contacts.has(contact) == (old contacts).has(contact) }
  claim every i in 0..result.contacts.size {
    every j in 0..i { result.contacts[j] != result.contacts[i] }
  }

  claim is_permutation(result.orders, old orders)

  // The keys settle every tie, so that the order of the input's rows can't change who was last.
  contacts.sort_by(
    each => (
      each.at,
      Int(each.kind),
      each.channel[..],
      each.referrer.name[..],
      each.referrer.is_app,
    )
  )
  contacts.dedup()
  orders.sort_by(order => (order.at, order.id[..]))
  Customer { contacts, orders }
}

// Orders at the same instant are one purchase, such as a basket that was split, and share a path.
pub fn Customer.purchase_at(self, at: Moment) -> Purchase {
  claim result.at == at
  claim every order in @orders {
    if order.at < at { result.previous is some(previous) and order.at <= previous }
  }

  claim if result.previous is some(previous) {
    previous < at and any order in @orders { order.at == previous }
  }

  earlier = @orders.partition_point(order => order.at < at)
  Purchase { at, previous: if earlier == 0 { none } else { @orders[earlier - 1].at } }
}

pub fn Customer.shares_of(self, order: Order, policy: Policy) -> List<Share> {
  claim every method: Method { credit.is_balanced(result, order, method) }

  // Nobody earns who shouldn't.
  claim every share in result {
    if share.contact is some(contact) {
      @contacts.has(contact)
        and contact.at <= order.at
        and order.at - contact.at <= policy.limit_for(contact)
        and not policy.is_payment_referral(contact)
        and every other in @orders { not (contact.at <= other.at < order.at) }
    }
  }

  // Nobody is left out who should earn.
  claim every contact in @contacts {
    if road.may_earn(contact, @purchase_at(order.at), policy) {
      any share in result { share.contact == contact }
    }
  }

  // The shares are oldest first. First contact gives it all to the first, and last to the last,
  // or to the one that it passed its shares to.
  claim every i in 0..result.size {
    every j in 0..i {
      result[j].contact is some(earlier)
        and result[i].contact is some(later)
        and earlier.at <= later.at
    }
  }

  claim result[0].earned.first == order.amount
  claim result[result[result.size - 1].passed_to else (result.size - 1)].earned.last == order.amount

  // Nobody gets a cent as the first contact or the last, if one that may earn was earlier or later,
  // unless the last passed it to them.
  claim every i, share in result {
    every rival in @contacts {
      if road.may_earn(rival, @purchase_at(order.at), policy) {
        share.contact is some(contact)
          and (share.earned.first == 0 or contact.at <= rival.at)
          and (share.earned.last == 0
            or rival.at <= contact.at
            or result[result.size - 1].passed_to == i)
      }
    }
  }

  // Only a listed channel passes on, and only to an earlier click or email of one that isn't.
  claim every i, share in result {
    if share.passed_to is some(to) {
      0 <= to < i
        and share.contact is some(giver)
        and policy.pass_on.has(giver.channel)
        and result[to].contact is some(receiver)
        and receiver.kind != :view
        and not policy.pass_on.has(receiver.channel)
    }
  }

  purchase = @purchase_at(order.at)
  credit.share_out(order, purchase.previous, @contacts_leading_to(purchase), policy)
}

// An order's returns don't change who earned what from it.
pub proof fn returns_change_no_earnings(customer: Customer, order: Order, policy: Policy) {
  require customer.shares_of(order, policy) returns _
  require customer.shares_of(Order { ..order, returns: [] }, policy) returns _

  spec sold = customer.shares_of(Order { ..order, returns: [] }, policy)
  spec shares = customer.shares_of(order, policy)
  claim sold.size == shares.size
  claim every i in 0..shares.size {
    sold[i].contact == shares[i].contact and sold[i].earned == shares[i].earned
  }

  // Each method's amounts are the same, and so each share's are.
  prove every method: Method { earned_under(sold, method) == earned_under(shares, method) }
  prove every method: Method {
    every i in 0..shares.size {
      sold[i].earned.under(method) == shares[i].earned.under(method)
    }
  }
}

// Judges a contact by the next purchase, which is the only one that it could earn from.
pub fn Customer.verdict_on(self, contact: Contact, policy: Policy) -> Verdict {
  // It counts just when it's on the path to some order.
  claim (result == :counts)
    == any order in @orders { road.may_earn(contact, @purchase_at(order.at), policy) }

  claim (result == :payment_page) == policy.is_payment_referral(contact)
  claim (result == :after_order)
    == (result != :payment_page and every order in @orders { order.at < contact.at })

  claim result != :before_previous_order  // The report has no line for it.

  next = @orders.get(@orders.partition_point(order => order.at < contact.at))
    else return if policy.is_payment_referral(contact) { :payment_page } else { :after_order }
  road.judge(contact, @purchase_at(next.at), policy)
}

// Skips the contacts of other purchases, so that a frequent buyer doesn't take quadratic time.
fn Customer.contacts_leading_to(self, purchase: Purchase) -> [Contact] {
  claim every contact in result { @contacts.has(contact) }
  claim every i in 0..result.size {
    every j in 0..i { result[j].at <= result[i].at }
  }

  claim every contact in @contacts {
    if contact.at <= purchase.at
        and if purchase.previous is some(since) { since < contact.at } else { true } {
      result.has(contact)
    }
  }

  so_far = @contacts[..@contacts.partition_point(contact => contact.at <= purchase.at)]
  previous = purchase.previous else return so_far
  so_far[so_far.partition_point(contact => contact.at <= previous)..]
}

// One customer's contacts and orders, in time order.
import ./contacts { Contact }
import ./credit { Share }
import ./orders { Order }
import ./policy { Policy }
import ./road { Purchase, Verdict }

pub type Customer { pub readonly contacts: List<Contact>, pub readonly orders: List<Order> }

// Takes contacts and orders in any order. A contact that's given twice is kept once.
pub fn Customer.new(take contacts: List<Contact>, take orders: List<Order>) -> Customer {
  // The keys settle every tie, so that the order of the input's rows can't change who was last.
  contacts.sort_by(each => (each.at, Int(each.kind), each.channel[..], each.referrer[..]))
  contacts.dedup()
  orders.sort_by(order => (order.at, order.id[..]))
  Customer { contacts, orders }
}

// Orders at the same instant are one purchase, such as a basket that was split, and share a path.
pub fn Customer.purchase_at(self, at: Moment) -> Purchase {
  earlier = @orders.partition_point(order => order.at < at)
  Purchase { at, previous: if earlier == 0 { none } else { @orders[earlier - 1].at } }
}

pub fn Customer.shares_of(self, order: Order, policy: Policy) -> List<Share> {
  purchase = @purchase_at(order.at)
  credit.share_out(order, purchase.previous, @contacts_leading_to(purchase), policy)
}

// Judges a contact by the next purchase, which is the only one that it could earn from.
pub fn Customer.verdict_on(self, contact: Contact, policy: Policy) -> Verdict {
  next = @orders.get(@orders.partition_point(order => order.at < contact.at))
    else return if policy.is_payment_referral(contact) { :payment_page } else { :after_order }
  road.judge(contact, @purchase_at(next.at), policy)
}

// Skips the contacts of other purchases, so that a frequent buyer doesn't take quadratic time.
fn Customer.contacts_leading_to(self, purchase: Purchase) -> [Contact] {
  so_far = @contacts[..@contacts.partition_point(contact => contact.at <= purchase.at)]
  previous = purchase.previous else return so_far
  so_far[so_far.partition_point(contact => contact.at <= previous)..]
}

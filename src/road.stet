// Decides which of a customer's contacts are on the path to an order.
import ./contacts { Contact }
import ./policy { Policy }

// When a customer bought, and when they had last bought before that.
pub data Purchase { at: Moment, previous: Moment? = none }

pub type Verdict = counts | payment_page | after_order | before_previous_order | expired

// The rule for who may earn from a purchase, as claims state it.
pub spec fn may_earn(contact: Contact, purchase: Purchase, policy: Policy) -> Bool {
  contact.at <= purchase.at
    and purchase.at - contact.at <= policy.limit_for(contact)
    and not policy.is_payment_referral(contact)
    and if purchase.previous is some(previous) { previous < contact.at } else { true }
}

pub fn judge(contact: Contact, purchase: Purchase, policy: Policy) -> Verdict {
  claim (result == :counts) == may_earn(contact, purchase, policy)

  if policy.is_payment_referral(contact) { return :payment_page }
  if contact.at > purchase.at { return :after_order }
  if purchase.previous is some(previous) and contact.at <= previous {
    return :before_previous_order
  }

  if purchase.at - contact.at > policy.limit_for(contact) { return :expired }
  :counts
}

// Returns the contacts that earn a part of this purchase, in the order in which they were given.
pub fn path_to(purchase: Purchase, contacts: [Contact], policy: Policy) -> List<Contact> {
  claim result == contacts.filter(contact => may_earn(contact, purchase, policy))

  contacts.filter(contact => judge(contact, purchase, policy) == :counts)
}

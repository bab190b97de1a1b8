// A contact is one time that advertising reached a customer.

// At the same instant, contacts are taken in this order, since an ad is seen before it's clicked.
pub type Kind = view | email | click

pub data Contact {
  at: Moment,
  kind: Kind,
  channel: Text,
  referrer: Text = "",  // The host that the customer came from, or empty if it isn't known.
}

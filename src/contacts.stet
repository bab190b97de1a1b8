// A contact is one time that advertising reached a customer.
import unicode

// At the same instant, contacts are taken in this order, since an ad is seen before it's clicked.
pub type Kind = view | email | click

pub data Contact {
  at: Moment,
  kind: Kind,
  channel: Text,
  referrer: Text = "",  // The host that the customer came from, or empty if it isn't known.
}

// Stands in for the channel of an order that no contact led to.
pub const no_contact = "(no contact)"

// Exports disagree on case, and "Search" mustn't escape the limit that was set for "search".
pub fn channel_name(written: Str) -> Text { unicode.name_key(written) }

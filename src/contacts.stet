// A contact is one time that advertising reached a customer.
import unicode
import ./hosts { Host }

// At the same instant, contacts are taken in this order, since an ad is seen before it's clicked.
pub type Kind = view | email | click

pub data Contact {
  at: Moment,
  kind: Kind,
  channel: Text,
  referrer: Host = Host {},  // Where the customer came from. Its name is empty if that isn't known.
}

// Stands in for the channel of an order that no contact led to.
pub const no_contact = "(no contact)"

// Exports disagree on case, and "Search" mustn't escape the limit that was set for "search".
pub fn channel_name(written: Str) -> Text {
  if written.is_ascii() { return unicode.name_key(written) }

  // name_key would make İ an i with a separate dot, and some exports already write it so.
  key = unicode.name_key(written.replace("İ", "i"))
  if key.contains(dotted_i) { unicode.nfc(key.replace(dotted_i, "i")) } else { key }
}

const dotted_i = "i\u{307}"

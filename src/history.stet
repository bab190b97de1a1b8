// All that the input says, once a Collector has gathered it.
import ./customer { Customer }
import ./events { Doubts }
import ./orders { Figure, total_of }
import ./return_matching { ReturnRow }
import ./spending { Spend }

pub data History {
  customers: Map<Text, Customer>,
  // Returns of orders that aren't in the input, as when an export starts after the order.
  stray_returns: List<ReturnRow>,
  spending: List<Spend>,  // Every row, even one that repeats another.
  repeated_rows: Int,     // The contacts and orders that were left out as repeats.
  doubts: List<Doubts>,   // One for each file.
}

pub spec fn History.total(self, figure: Figure) -> Int {
  @customers.values().sum(customer => total_of(customer.orders, figure))
}

// Returns those of the channels that no contact has.
pub fn History.unused(self, channels: [Text]) -> List<Text> {
  var unseen = Set.of(channels)
  for _, customer in @customers {
    if unseen.is_empty() { break }
    for contact in customer.contacts { _ = unseen.swap_remove(contact.channel) }
  }

  channels.filter(channel => unseen.has(channel))
}

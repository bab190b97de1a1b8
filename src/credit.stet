// Shares out an order's value among the contacts that led to it.
import ./contacts { Contact }
import ./methods { ByMethod, Method }
import ./orders { Amount, Money, Order }
import ./policy { HalfLife, Policy }
import ./road { Purchase }

// One contact's part of an order. An order that no contact led to has one share, with no contact.
pub data Share { contact: Contact?, earned: ByMethod }

// Returns the shares of an order, in the order of its path. `previous` is when the buyer had last
// bought, and `contacts` are theirs, oldest first.
pub fn share_out(
  order: Order,
  previous: Moment?,
  contacts: [Contact],
  policy: Policy,
) -> List<Share> {
  path = road.path_to(Purchase { at: order.at, previous }, contacts, policy)
  first = split(order.amount, path, :first, policy.half_life)
  last = split(order.amount, path, :last, policy.half_life)
  fading = split(order.amount, path, :fading, policy.half_life)
  List.filled_by(first.size, index => Share {
    contact: path.get(index),
    earned: ByMethod { first: first[index], last: last[index], fading: fading[index] },
  })
}

fn split(amount: Amount, path: [Contact], method: Method, half_life: HalfLife) -> List<Money> {
  if path.is_empty() { return [amount] }
  Money(amount).split_by_weights(methods.weigh(path, method, half_life))
    else panic("some contact has weight")
}

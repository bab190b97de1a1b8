// Shares out an order's value among the contacts that led to it.
import ./contacts { Contact }
import ./methods { ByMethod, Method }
import ./orders { Amount, Money, Order, Return }
import ./policy { HalfLife, Policy }
import ./road { Purchase }

// One contact's part of an order. An order that no contact led to has one share, with no contact.
pub data Share {
  contact: Contact?,
  earned: ByMethod,
  kept: ByMethod,  // What's left after returns.
}

pub const no_contact = "(no contact)"

pub fn Share.channel(self) -> Str {
  if @contact is some(contact) { contact.channel } else { no_contact }
}

// Returns the shares of an order, in the order of its path. `previous` is when the buyer had last
// bought, and `contacts` are theirs, oldest first.
pub fn share_out(
  order: Order,
  previous: Moment?,
  contacts: [Contact],
  policy: Policy,
) -> List<Share> {
  require order.returned() <= order.amount

  path = road.path_to(Purchase { at: order.at, previous }, contacts, policy)
  first = split(order.amount, path, :first, policy.half_life)
  last = split(order.amount, path, :last, policy.half_life)
  fading = split(order.amount, path, :fading, policy.half_life)
  first_kept = after_returns(first, order.returns)
  last_kept = after_returns(last, order.returns)
  fading_kept = after_returns(fading, order.returns)
  List.filled_by(first.size, index => Share {
    contact: path.get(index),
    earned: ByMethod { first: first[index], last: last[index], fading: fading[index] },
    kept: ByMethod { first: first_kept[index], last: last_kept[index], fading: fading_kept[index] },
  })
}

fn split(amount: Amount, path: [Contact], method: Method, half_life: HalfLife) -> List<Money> {
  if path.is_empty() { return [amount] }
  Money(amount).split_by_weights(methods.weigh(path, method, half_life))
    else panic("some contact has weight")
}

// Each return is split by what the shares still hold. Splitting it by the original weights would
// round the same way each time, and many small returns could then take more than a share was given.
fn after_returns(earned: [Money], returns: [Return]) -> List<Money> {
  var held = copy earned
  for returned in returns { held = take_back(held, returned.amount) }
  held
}

fn take_back(held: [Money], amount: Amount) -> List<Money> {
  if amount == 0 { return copy held }
  taken = Money(amount).split_by_weights(held.map(share => share.units))
    else panic("no more is returned than is held")
  List.filled_by(held.size, index => held[index] - taken[index])
}

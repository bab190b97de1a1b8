// Shares out an order's value among the contacts that led to it, in four steps: find the path,
// split the value along it, pass on the shares of the listed channels, and take back the returns.
import ./contacts { Contact, no_contact }
import ./holdings { Holdings, held_after, total }
import ./methods { ByMethod, Method }
import ./orders { Amount, Money, Order, cents_of }
import ./passing
import ./policy { HalfLife, Policy }
import ./road { Purchase }

// One contact's part of an order. An order that no contact led to has one share, with no contact.
pub data Share {
  contact: Contact?,
  passed_to: Int? = none,  // The position of the share that got this one's credit.
  earned: ByMethod,        // After passing on.
  kept: ByMethod,          // What's left after returns.
}

pub fn Share.channel(self) -> Str {
  if @contact is some(contact) { contact.channel } else { no_contact }
}

// Whether a share belongs in this channel's row of the report.
pub spec fn is_for(share: Share, channel: Text) -> Bool {
  if share.contact is some(contact) { contact.channel == channel } else { channel == no_contact }
}

// The cents that one channel got from these shares, and those that it kept.
pub spec fn earned_by(channel: Text, shares: [Share], method: Method) -> Int {
  shares.sum(share => if is_for(share, channel) { share.earned.under(method).units } else { 0 })
}

pub spec fn kept_by(channel: Text, shares: [Share], method: Method) -> Int {
  shares.sum(share => if is_for(share, channel) { share.kept.under(method).units } else { 0 })
}

// The amount that each share got under one method, and the amount that each kept.
pub spec fn earned_under(shares: [Share], method: Method) -> [Money] {
  shares.map(share => share.earned.under(method))
}

pub spec fn kept_under(shares: [Share], method: Method) -> [Money] {
  shares.map(share => share.kept.under(method))
}

// Whether these shares account for all of an order and its returns under one method, with no share
// giving back more than it got.
pub spec fn is_balanced(shares: [Share], order: Order, method: Method) -> Bool {
  shares.sum(share => share.earned.under(method).units) == order.amount.units
    and shares.sum(share => share.kept.under(method).units)
      == order.amount.units - cents_of(order.returns)
    and every share in shares { 0 <= share.kept.under(method) <= share.earned.under(method) }
}

// Returns the shares of an order, in the order of its path. `previous` is when the buyer had last
// bought, and `contacts` are theirs, oldest first.
pub fn share_out(
  order: Order,
  previous: Moment?,
  contacts: [Contact],
  policy: Policy,
) -> List<Share> {
  require order.returned() <= order.amount

  claim every method: Method { is_balanced(result, order, method) }

  // Each contact that may earn has a share, and no other does.
  spec purchase = Purchase { at: order.at, previous }
  spec earners = contacts.filter(contact => road.may_earn(contact, purchase, policy))
  claim result.size == max(earners.size, 1)
  claim every i in 0..result.size { result[i].contact == earners.get(i) }

  // Under first and last contact, one share has everything.
  claim result[0].earned.first == order.amount
  claim every i in 1..result.size { result[i].earned.first == 0 }
  spec last_holder =
    passing.rightful_receiver(earners.size - 1, earners, policy) else max(earners.size - 1, 0)
  claim every i in 0..result.size {
    result[i].earned.last.units == if i == last_holder { order.amount.units } else { 0 }
  }

  // A contact that passes on holds nothing, so a return has nothing to take from it.
  claim every i in 0..result.size {
    result[i].passed_to == passing.rightful_receiver(i, earners, policy)
  }

  claim every share in result {
    share.passed_to is none or (share.earned == ByMethod {} and share.kept == ByMethod {})
  }

  claim every method: Method {
    kept_under(result, method) == held_after(earned_under(result, method), order.returns)
  }

  // Shares are rounded and then passed on whole, and with no channel listed nothing moves. The
  // returns play no part in what's earned.
  claim every method: Method {
    on_path = road.path_to(purchase, contacts, policy)
    as_split = split(order.amount, on_path, method, policy.half_life)
    amounts = earned_under(result, method)
    amounts == passing.pass_on(as_split, passing.choose_receivers(on_path, policy))
      and if policy.pass_on.is_empty() { amounts == as_split }
  }

  path = road.path_to(Purchase { at: order.at, previous }, contacts, policy)
  rounded = Holdings(method => split(order.amount, path, method, policy.half_life))
  receivers = passing.choose_receivers(path, policy)
  earned = Holdings(method => passing.pass_on(rounded.under(method), receivers))
  kept = earned.after_returns(order.returns)
  as_shares(path, receivers, earned, kept)
}

// Gives each contact on the path its own amounts.
fn as_shares(path: [Contact], receivers: [Int?], earned: Holdings, kept: Holdings) -> List<Share> {
  proved require every method: Method {
    earned.under(method).size == receivers.size and kept.under(method).size == receivers.size
  }

  claim every method: Method {
    earned_under(result, method) == earned.under(method)
      and kept_under(result, method) == kept.under(method)
  }

  claim every method: Method {
    result.sum(share => share.earned.under(method).units) == total(earned.under(method))
      and result.sum(share => share.kept.under(method).units) == total(kept.under(method))
  }

  List.filled_by(receivers.size, index => Share {
    contact: path.get(index),
    passed_to: receivers[index],
    earned: earned.of_share(index),
    kept: kept.of_share(index),
  })
}

fn split(amount: Amount, path: [Contact], method: Method, half_life: HalfLife) -> List<Money> {
  claim result.size == max(path.size, 1)
  claim result.sum(share => share.units) == amount.units
  claim every share in result { share >= 0 }
  claim if method == :first {
    result[0] == amount and every i in 1..result.size { result[i] == 0 }
  }

  claim if method == :last {
    result[result.size - 1] == amount and every i in 0..result.size - 1 { result[i] == 0 }
  }

  if path.is_empty() { return [amount] }
  Money(amount).split_by_weights(methods.weigh(path, method, half_life))
    else panic("some contact has weight")
}

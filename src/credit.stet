// Shares out an order's value among the contacts that led to it.
import ./contacts { Contact, no_contact }
import ./methods { ByMethod, Method }
import ./orders { Amount, Money, Order, Return, cents_of }
import ./passing
import ./policy { HalfLife, Policy }
import ./road { Purchase }

// One contact's part of an order. An order that no contact led to has one share, with no contact.
pub data Share {
  contact: Contact?,
  passed_to: Int? = none,  // The position of the share that got this one's credit.
  earned: ByMethod,        // After passing on.
  kept: ByMethod,          // What's left after returns.
}

pub fn Share.channel(self) -> Str {
  if @contact is some(contact) { contact.channel } else { no_contact }
}

// Whether a share belongs in this channel's row of the report.
pub spec fn is_for(share: Share, channel: Text) -> Bool {
  if share.contact is some(contact) { contact.channel == channel } else { channel == no_contact }
}

// The cents that one channel got from these shares, and those that it kept.
pub spec fn earned_by(channel: Text, shares: [Share], method: Method) -> Int {
  shares.sum(share => if is_for(share, channel) { share.earned.under(method).units } else { 0 })
}

pub spec fn kept_by(channel: Text, shares: [Share], method: Method) -> Int {
  shares.sum(share => if is_for(share, channel) { share.kept.under(method).units } else { 0 })
}

// The amounts under one method.
pub spec fn column(amounts: [ByMethod], method: Method) -> [Money] {
  amounts.map(each => each.under(method))
}

// Whether these shares account for all of an order and its returns under one method, with no share
// giving back more than it got.
pub spec fn is_balanced(shares: [Share], order: Order, method: Method) -> Bool {
  shares.sum(share => share.earned.under(method).units) == order.amount.units
    and shares.sum(share => share.kept.under(method).units)
      == order.amount.units - cents_of(order.returns)
    and every share in shares { 0 <= share.kept.under(method) <= share.earned.under(method) }
}

// Returns the shares of an order, in the order of its path. `previous` is when the buyer had last
// bought, and `contacts` are theirs, oldest first.
pub fn share_out(
  order: Order,
  previous: Moment?,
  contacts: [Contact],
  policy: Policy,
) -> List<Share> {
  require order.returned() <= order.amount

  spec purchase = Purchase { at: order.at, previous }
  spec earners = contacts.filter(contact => road.may_earn(contact, purchase, policy))
  claim every method: Method { is_balanced(result, order, method) }
  claim result.size == max(earners.size, 1)
  claim every i in 0..result.size { result[i].contact == earners.get(i) }
  claim result[0].earned.first == order.amount
  claim every i in 1..result.size { result[i].earned.first == 0 }
  spec last_holder =
    passing.rightful_receiver(earners.size - 1, earners, policy) else max(earners.size - 1, 0)
  claim every i in 0..result.size {
    result[i].earned.last.units == if i == last_holder { order.amount.units } else { 0 }
  }

  // A contact that passes on holds nothing, so a return has nothing to take from it.
  claim every i in 0..result.size {
    result[i].passed_to == passing.rightful_receiver(i, earners, policy)
  }

  claim every share in result {
    share.passed_to is none or (share.earned == ByMethod {} and share.kept == ByMethod {})
  }

  claim every method: Method {
    result.map(share => share.kept.under(method))
      == held_after(result.map(share => share.earned.under(method)), order.returns)
  }

  // Shares are rounded and then passed on whole. The returns play no part in what's earned.
  claim every method: Method {
    result.map(share => share.earned.under(method)) == passing.pass_on(
      split(order.amount, road.path_to(purchase, contacts, policy), method, policy.half_life),
      passing.choose_receivers(road.path_to(purchase, contacts, policy), policy),
    )
  }

  // With no channel listed, nothing moves.
  claim if policy.pass_on.is_empty() {
    every method: Method {
      result.map(share => share.earned.under(method))
        == split(order.amount, road.path_to(purchase, contacts, policy), method, policy.half_life)
    }
  }

  path = road.path_to(Purchase { at: order.at, previous }, contacts, policy)
  receivers = passing.choose_receivers(path, policy)
  first = passing.pass_on(split(order.amount, path, :first, policy.half_life), receivers)
  last = passing.pass_on(split(order.amount, path, :last, policy.half_life), receivers)
  fading = passing.pass_on(split(order.amount, path, :fading, policy.half_life), receivers)
  prove every i in 0..first.size {
    first[i].units == if i == 0 { order.amount.units } else { 0 }
  } by {
    passing.lone_amount(0, i, split(order.amount, path, :first, policy.half_life), receivers)
  }

  prove every i in 0..last.size {
    last[i].units == if i == last_holder { order.amount.units } else { 0 }
  } by {
    passing.lone_amount(
      last.size - 1,
      i,
      split(order.amount, path, :last, policy.half_life),
      receivers,
    )
  }

  prove if policy.pass_on.is_empty() {
    first == split(order.amount, path, :first, policy.half_life)
      and last == split(order.amount, path, :last, policy.half_life)
      and fading == split(order.amount, path, :fading, policy.half_life)
  }

  first_kept = after_returns(first, order.returns)
  last_kept = after_returns(last, order.returns)
  fading_kept = after_returns(fading, order.returns)
  shares = List.filled_by(first.size, index => Share {
    contact: path.get(index),
    passed_to: receivers[index],
    earned: ByMethod { first: first[index], last: last[index], fading: fading[index] },
    kept: ByMethod { first: first_kept[index], last: last_kept[index], fading: fading_kept[index] },
  })

  // Each of the six lists is one column of the shares, and has the same total there.
  proof column_total(shares, first, share => share.earned.under(:first).units)
  proof column_total(shares, last, share => share.earned.under(:last).units)
  proof column_total(shares, fading, share => share.earned.under(:fading).units)
  proof column_total(shares, first_kept, share => share.kept.under(:first).units)
  proof column_total(shares, last_kept, share => share.kept.under(:last).units)      // The fifth.
  proof column_total(shares, fading_kept, share => share.kept.under(:fading).units)  // The sixth.

  // So each method's shares balance.
  prove is_balanced(shares, order, :first)
  prove is_balanced(shares, order, :last)    // The second.
  prove is_balanced(shares, order, :fading)  // The third.
  shares
}

// Amounts that were dealt out, one to each share, still have the same total.
proof fn column_total(shares: [Share], amounts: [Money], cents: fn(Share) -> Int) {
  require shares.size == amounts.size,
    every i in 0..shares.size { cents(shares[i]) == amounts[i].units }

  claim shares.sum(cents) == amounts.sum(amount => amount.units)

  if shares.size > 0 {
    column_total(shares[..shares.size - 1], amounts[..amounts.size - 1], cents)
  }
}

fn split(amount: Amount, path: [Contact], method: Method, half_life: HalfLife) -> List<Money> {
  claim result.size == max(path.size, 1)
  claim result.sum(share => share.units) == amount.units
  claim every share in result { share >= 0 }
  claim if method == :first {
    result[0] == amount and every i in 1..result.size { result[i] == 0 }
  }

  claim if method == :last {
    result[result.size - 1] == amount and every i in 0..result.size - 1 { result[i] == 0 }
  }

  if path.is_empty() { return [amount] }
  Money(amount).split_by_weights(methods.weigh(path, method, half_life))
    else panic("some contact has weight")
}

// Each return is split by what the shares still hold. Splitting it by the original weights would
// round the same way each time, and many small returns could then take more than a share was given.
fn after_returns(earned: [Money], refunds: [Return]) -> List<Money> {
  proved require every share in earned { share >= 0 }
  proved require cents_of(refunds) <= earned.sum(share => share.units)

  claim result.size == earned.size
  claim result.sum(share => share.units) == earned.sum(share => share.units) - cents_of(refunds)
  claim every i in 0..earned.size { 0 <= result[i] <= earned[i] }
  claim result == held_after(earned, refunds)

  var held = copy earned
  for done, refund in refunds {
    invariant held == held_after(earned, refunds[..done])

    held = take_back(held, refund.amount)
  }

  held
}

// What shares hold once these returns have been taken from them in turn. The report takes all of an
// order's returns at once and the statement takes one at a time, and both are proved to give this.
pub spec fn held_after(earned: [Money], refunds: [Return]) -> [Money] {
  latest = refunds.last() else return earned
  held = held_after(earned, refunds[..refunds.size - 1])

  // A spec needs a value for any input, but the code only gets here with input that passes this.
  if held.size <= 1 << 48
      and (every share in held { 0 <= share.units <= Int.max_value() })
      and latest.amount.units <= held.sum(share => share.units)
      and take_back(held, latest.amount) returns _ {
    take_back(held, latest.amount)
  } else {
    held
  }
}

// Returns what an order's shares hold after one more return, given what they held before it.
pub fn after_return(held: [ByMethod], refund: Return) -> List<ByMethod> {
  proved require every method: Method { covers(column(held, method), refund.amount.units) }

  claim result.size == held.size
  claim every method: Method {
    covers(column(result, method), total(column(held, method)) - refund.amount.units)
  }

  claim every method: Method, earned: [Money], earlier: [Return] {
    if column(held, method) == held_after(earned, earlier) {
      column(result, method) == held_after(earned, earlier + [refund])
    }
  }

  first = take_back(held.map(each => each.first), refund.amount)
  last = take_back(held.map(each => each.last), refund.amount)
  fading = take_back(held.map(each => each.fading), refund.amount)
  left =
    List.filled_by(held.size, i => ByMethod { first: first[i], last: last[i], fading: fading[i] })
  prove column(left, :first) == first and column(held, :first) == held.map(each => each.first)
  prove column(left, :last) == last and column(held, :last) == held.map(each => each.last)
  prove column(left, :fading) == fading and column(held, :fading) == held.map(each => each.fading)
  prove total(column(left, :first)) == total(column(held, :first)) - refund.amount.units
  prove total(column(left, :last)) == total(column(held, :last)) - refund.amount.units
  prove total(column(left, :fading)) == total(column(held, :fading)) - refund.amount.units
  left
}

pub spec fn total(held: [Money]) -> Int { held.sum(share => share.units) }

// Whether shares that hold these amounts can give back this many cents.
pub spec fn covers(held: [Money], cents: Int) -> Bool {
  cents <= total(held) and every share in held { share >= 0 }
}

fn take_back(held: [Money], amount: Amount) -> List<Money> {
  proved require every share in held { share >= 0 }
  proved require amount.units <= held.sum(share => share.units)

  claim result.size == held.size
  claim result.sum(share => share.units) == held.sum(share => share.units) - amount.units
  claim every i in 0..held.size { 0 <= result[i] <= held[i] }

  // Each share gives up its exact proportion of the amount, give or take less than a cent.
  spec whole = held.sum(share => share.units)
  claim every i in 0..held.size {
    whole == 0
      or -whole < (held[i].units - result[i].units) * whole - held[i].units * amount.units < whole
  }

  if amount == 0 { return copy held }
  taken = Money(amount).split_by_weights(held.map(share => share.units))
    else panic("no more is returned than is held")
  List.filled_by(held.size, index => held[index] - taken[index])
}

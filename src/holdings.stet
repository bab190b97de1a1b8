// What each of an order's shares holds, and what its returns take back from them.
import ./methods { ByMethod, Method }
import ./orders { Amount, Money, Return, cents_of }

// Each method has an amount for each share, in the order of the path.
pub data Holdings { first: List<Money>, last: List<Money>, fading: List<Money> }

pub fn Holdings.new(amounts_under: fn(Method) -> List<Money>) -> Holdings {
  Holdings {
    first: amounts_under(:first),
    last: amounts_under(:last),
    fading: amounts_under(:fading),
  }
}

pub fn Holdings.under(self, method: Method) -> [Money] {
  claim result == [@first, @last, @fading][Int(method)]

  match method {
    :first => @first
    :last => @last
    :fading => @fading
  }
}

pub fn Holdings.of_share(self, index: Int) -> ByMethod {
  ByMethod { first: @first[index], last: @last[index], fading: @fading[index] }
}

// Returns what's left once these returns have been taken back, one after another.
pub fn Holdings.after_returns(self, refunds: [Return]) -> Holdings {
  proved require every method: Method { covers(@under(method), cents_of(refunds)) }

  claim every method: Method { result.under(method) == held_after(@under(method), refunds) }
  claim every method: Method {
    gave_back(@under(method), result.under(method), cents_of(refunds))
  }

  Holdings(method => take_back_in_turn(@under(method), refunds))
}

pub spec fn total(held: [Money]) -> Int { held.sum(share => share.units) }

// Whether shares that hold these amounts can give back this many cents.
pub spec fn covers(held: [Money], cents: Int) -> Bool {
  cents <= total(held) and every share in held { share >= 0 }
}

// Whether the shares lost just this many cents in all, and none gained or lost more than it held.
pub spec fn gave_back(held: [Money], left: [Money], cents: Int) -> Bool {
  left.size == held.size
    and total(left) == total(held) - cents
    and every i in 0..held.size { 0 <= left[i] <= held[i] }
}

// What shares hold once these returns have been taken from them in turn. The report takes all of an
// order's returns at once and the statement takes one at a time, and both are proved to give this.
pub spec fn held_after(earned: [Money], refunds: [Return]) -> [Money] {
  latest = refunds.last() else return earned
  held = held_after(earned, refunds[..refunds.size - 1])

  // A spec needs a value for any input, but the code only gets here with input that passes this.
  if held.size <= 1 << 48
      and (every share in held { 0 <= share.units <= Int.max_value() })
      and latest.amount.units <= held.sum(share => share.units)
      and take_back(held, latest.amount) returns _ {
    take_back(held, latest.amount)
  } else {
    held
  }
}

// Each return is split by what the shares still hold. Splitting it by the original weights would
// round the same way each time, and many small returns could then take more than a share was given.
fn take_back_in_turn(earned: [Money], refunds: [Return]) -> List<Money> {
  proved require every share in earned { share >= 0 }
  proved require cents_of(refunds) <= earned.sum(share => share.units)

  claim result.size == earned.size
  claim result.sum(share => share.units) == earned.sum(share => share.units) - cents_of(refunds)
  claim every i in 0..earned.size { 0 <= result[i] <= earned[i] }
  claim result == held_after(earned, refunds)

  var held = copy earned
  for done, refund in refunds {
    invariant held == held_after(earned, refunds[..done])

    held = take_back(held, refund.amount)
  }

  held
}

fn take_back(held: [Money], amount: Amount) -> List<Money> {
  proved require every share in held { share >= 0 }
  proved require amount.units <= held.sum(share => share.units)

  claim result.size == held.size
  claim result.sum(share => share.units) == held.sum(share => share.units) - amount.units
  claim every i in 0..held.size { 0 <= result[i] <= held[i] }

  // Each share gives up its exact proportion of the amount, give or take less than a cent.
  spec whole = held.sum(share => share.units)
  claim every i in 0..held.size {
    whole == 0
      or -whole < (held[i].units - result[i].units) * whole - held[i].units * amount.units < whole
  }

  if amount == 0 { return copy held }
  taken = Money(amount).split_by_weights(held.map(share => share.units))
    else panic("no more is returned than is held")
  List.filled_by(held.size, index => held[index] - taken[index])
}

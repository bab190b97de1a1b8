// Shows that taking an order's returns one at a time leaves each channel what the report gives it.
part of ledger

proof fn same_as_reported(customer: Customer, order: Order, policy: Policy) {
  require customer.shares_of(order, policy) returns _
  require customer.shares_of(Order { ..order, returns: [] }, policy) returns _

  spec sold = customer.shares_of(Order { ..order, returns: [] }, policy)
  spec shares = customer.shares_of(order, policy)
  claim every channel: Text, method: Method {
    part_of(channel, sold, held_after(earned_under(sold, method), order.returns))
      == kept_by(channel, shares, method)
  } by {
    returns_change_no_earnings(customer, order, policy)
    prove earned_under(sold, method) == earned_under(shares, method)
    spec kept = kept_under(shares, method)
    prove held_after(earned_under(sold, method), order.returns) == kept
    same_part(channel, sold, shares, kept)
    part_is_sum(channel, shares, kept, share => share.kept.under(method).units)
  }
}

// Only the shares' contacts decide whose the amounts are.
proof fn same_part(channel: Text, a: [Share], b: [Share], amounts: [Money]) {
  require a.size == b.size, every i in 0..a.size { a[i].contact == b[i].contact }

  claim part_of(channel, a, amounts) == part_of(channel, b, amounts)

  if a.size > 0 {
    same_part(channel, a[..a.size - 1], b[..b.size - 1], amounts)
  }
}

// Amounts that were read from the shares can be added up from the shares themselves.
proof fn part_is_sum(channel: Text, shares: [Share], amounts: [Money], cents: fn(Share) -> Int) {
  require shares.size <= amounts.size,
    every i in 0..shares.size { cents(shares[i]) == amounts[i].units }

  claim part_of(channel, shares, amounts)
    == shares.sum(share => if is_for(share, channel) { cents(share) } else { 0 })

  if shares.size > 0 {
    part_is_sum(channel, shares[..shares.size - 1], amounts, cents)
  }
}

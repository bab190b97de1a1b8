// Adds up the shares of many orders by channel.
import ./credit { Share, earned_by, is_balanced, kept_by }
import ./methods { ByMethod, Method }
import ./orders { Figure, Money, Order, cents_of }

pub data Credit { earned: ByMethod = ByMethod {}, kept: ByMethod = ByMethod {} }

pub type Totals {
  pub readonly order_count: Int = 0,
  pub readonly ordered: Money = 0,
  pub readonly returned: Money = 0,
  pub readonly channels: Map<Text, Credit> = Map(),
}
  // Under each method, the channels' credit adds up to what the shop earned.
  claim every method: Method {
    @channels.values().sum(credit => credit.earned.under(method).units) == @ordered.units
      and @channels.values().sum(credit => credit.kept.under(method).units)
        == @ordered.units - @returned.units
  }

  // Returns never take more from a channel than it earned, and never give it anything.
  claim every method: Method {
    every _, credit in @channels {
      0 <= credit.kept.under(method) <= credit.earned.under(method)
    }
  }

pub spec fn Totals.figure(self, figure: Figure) -> Int {
  match figure {
    :order_count => @order_count
    :cents_ordered => @ordered.units
    :cents_returned => @returned.units
  }
}

// The cents that a channel has earned, and those that it has kept.
pub spec fn Totals.earned(self, channel: Text, method: Method) -> Int {
  if @channels.get(channel) is some(credit) { credit.earned.under(method).units } else { 0 }
}

pub spec fn Totals.kept(self, channel: Text, method: Method) -> Int {
  if @channels.get(channel) is some(credit) { credit.kept.under(method).units } else { 0 }
}

pub fn Totals.new() -> Totals { Totals {} }

pub fn Totals.add(edit self, order: Order, shares: [Share]) {
  proved require every method: Method { is_balanced(shares, order, method) }

  claim @order_count == old @order_count + 1
  claim @ordered.units == old @ordered.units + order.amount.units
  claim @returned.units == old @returned.units + cents_of(order.returns)

  // Each share is added under its own channel.
  claim every channel: Text, method: Method {
    @earned(channel, method)
        == (old self).earned(channel, method) + earned_by(channel, shares, method)
      and @kept(channel, method)
        == (old self).kept(channel, method) + kept_by(channel, shares, method)
  }

  // An order's returns can't touch what a channel kept from other orders, or undo its losses there.
  claim every channel: Text, method: Method {
    0
      <= @kept(channel, method) - (old self).kept(channel, method)
      <= @earned(channel, method) - (old self).earned(channel, method)
  }

  @order_count += 1
  @ordered += order.amount
  @returned += order.returned()
  for done, share in shares {
    invariant every method: Method {
      @channels.values().sum(each => each.earned.under(method).units)
        == old @ordered.units + shares[..done].sum(each => each.earned.under(method).units)
    }

    invariant every method: Method {
      @channels.values().sum(each => each.kept.under(method).units)
        == old @ordered.units
          - old @returned.units
          + shares[..done].sum(each => each.kept.under(method).units)
    }

    invariant every method: Method {
      every _, each in @channels { 0 <= each.kept.under(method) <= each.earned.under(method) }
    }

    invariant every channel: Text, method: Method {
      @earned(channel, method)
          == (old self).earned(channel, method) + earned_by(channel, shares[..done], method)
        and @kept(channel, method)
          == (old self).kept(channel, method) + kept_by(channel, shares[..done], method)
    }

    edit credit = @channels.get_or_insert(share.channel(), Credit {})
    credit = Credit { earned: credit.earned.plus(share.earned), kept: credit.kept.plus(share.kept) }
  }
}

pub fn Totals.net(self) -> Money {
  claim every method: Method {
    result.units == @channels.values().sum(credit => credit.kept.under(method).units)
  }

  @ordered - @returned
}

// Adds up the shares of many orders by channel.
import ./credit { Share, is_balanced }
import ./methods { ByMethod, Method }
import ./orders { Money, Order, cents_of }

pub data Credit { earned: ByMethod = ByMethod {}, kept: ByMethod = ByMethod {} }

pub type Totals {
  pub readonly order_count: Int = 0,
  pub readonly ordered: Money = 0,
  pub readonly returned: Money = 0,
  pub readonly channels: Map<Text, Credit> = Map(),
}
  // Under each method, the channels' credit adds up to what the shop earned.
  claim every method: Method {
    @channels.values().sum(credit => credit.earned.under(method).units) == @ordered.units
      and @channels.values().sum(credit => credit.kept.under(method).units)
        == @ordered.units - @returned.units
  }

pub fn Totals.new() -> Totals { Totals {} }

pub fn Totals.add(edit self, order: Order, shares: [Share]) {
  proved require every method: Method { is_balanced(shares, order, method) }

  claim @ordered.units == old @ordered.units + order.amount.units
  claim @returned.units == old @returned.units + cents_of(order.returns)

  @order_count += 1
  @ordered += order.amount
  @returned += order.returned()
  for done, share in shares {
    invariant every method: Method {
      @channels.values().sum(each => each.earned.under(method).units)
        == old @ordered.units + shares[..done].sum(each => each.earned.under(method).units)
    }

    invariant every method: Method {
      @channels.values().sum(each => each.kept.under(method).units)
        == old @ordered.units
          - old @returned.units
          + shares[..done].sum(each => each.kept.under(method).units)
    }

    edit credit = @channels.get_or_insert(share.channel(), Credit {})
    credit = Credit { earned: credit.earned.plus(share.earned), kept: credit.kept.plus(share.kept) }
  }
}

pub fn Totals.net(self) -> Money { @ordered - @returned }

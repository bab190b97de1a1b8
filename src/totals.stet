// Adds up the shares of many orders by channel.
import ./credit { Share }
import ./methods { ByMethod }
import ./orders { Money, Order }

pub data Credit { earned: ByMethod = ByMethod {}, kept: ByMethod = ByMethod {} }

pub type Totals {
  pub readonly order_count: Int = 0,
  pub readonly ordered: Money = 0,
  pub readonly returned: Money = 0,
  pub readonly channels: Map<Text, Credit> = Map(),
}

pub fn Totals.new() -> Totals { Totals {} }

pub fn Totals.add(edit self, order: Order, shares: [Share]) {
  @order_count += 1
  @ordered += order.amount
  @returned += order.returned()
  for share in shares {
    edit credit = @channels.get_or_insert(share.channel(), Credit {})
    credit = Credit { earned: credit.earned.plus(share.earned), kept: credit.kept.plus(share.kept) }
  }
}

pub fn Totals.net(self) -> Money { @ordered - @returned }

// Finds the paths on which the methods disagree most.
import ./credit { Share, is_balanced }
import ./methods { ByMethod, Method }
import ./orders { Money, Order }
import ./totals { Totals }

// The channels on a path, oldest first. A run of contacts from one channel is one step.
pub type Route = List<Text>

// The orders that took one route.
pub data Traffic { totals: Totals, disputed: Money, largest_id: Text, largest_net: Money }

pub data Dispute { route: Route, traffic: Traffic }

pub type Routes { traffic: Map<Route, Traffic> = Map() }

pub fn Routes.new() -> Routes { Routes {} }

pub fn Routes.add(edit self, order: Order, shares: [Share]) {
  proved require every method: Method { is_balanced(shares, order, method) }

  route = route_of(shares)
  if route.size == 1 { return }  // Every method gives it all to that channel.

  net = order.net()
  edit traffic = @traffic.get_or_insert_by(route, () => Traffic {
    totals: Totals(),
    disputed: 0,
    largest_id: order.id,
    largest_net: net,
  })

  traffic.totals.add(order, shares)
  traffic.disputed += net - agreed(shares)
  if (-net, order.id[..]) < (-traffic.largest_net, traffic.largest_id[..]) {
    traffic.largest_id = order.id
    traffic.largest_net = net
  }
}

fn route_of(shares: [Share]) -> Route {
  var route = shares.map(share => Text(share.channel()))
  route.dedup()
  route
}

// Returns how much of one order's net value goes to the same channel under every method. That can
// only be the first share's channel, since first contact gives nothing to any other.
fn agreed(shares: [Share]) -> Money {
  var kept = ByMethod {}
  for share in shares {
    if share.channel() == shares[0].channel() { kept = kept.plus(share.kept) }
  }

  min(kept.first, min(kept.last, kept.fading))
}

// Returns at most `count` routes, with the most disputed money first.
pub fn Routes.most_disputed(self, count: Size) -> List<Dispute> {
  var ranking = List<(Money, read Route)>()
  for route, traffic in @traffic {
    if traffic.disputed > 0 { ranking.push((traffic.disputed, route)) }
  }

  ranking.sort_by(((amount, route)) => (-amount, route[..]))
  ranking.first_items(count).map(((_, route)) => Dispute { route, traffic: @traffic[route] })
}

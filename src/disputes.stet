// Finds the paths on which the methods disagree most.
import ./credit { Share, is_balanced }
import ./methods { Method }
import ./orders { Money, Order }
import ./totals { Totals }

// The channels on a path, oldest first. A run of contacts from one channel is one step.
pub type Route = List<Text>

// The orders that took one route.
pub data Traffic { totals: Totals, largest_id: Text, largest_net: Money }

pub data Dispute { route: Route, disputed: Money, traffic: Traffic }

pub type Routes { traffic: Map<Route, Traffic> = Map() }

pub fn Routes.new() -> Routes { Routes {} }

pub fn Routes.add(edit self, order: Order, shares: [Share]) {
  proved require every method: Method { is_balanced(shares, order, method) }

  route = route_of(shares)
  if route.size == 1 { return }  // Every method gives it all to that channel.

  net = order.net()
  edit traffic = @traffic.get_or_insert_by(route, () => Traffic {
    totals: Totals(),
    largest_id: order.id,
    largest_net: net,
  })

  traffic.totals.add(order, shares)
  if (-net, order.id[..]) < (-traffic.largest_net, traffic.largest_id[..]) {
    traffic.largest_id = order.id
    traffic.largest_net = net
  }
}

fn route_of(shares: [Share]) -> Route {
  var route = shares.map(share => Text(share.channel()))
  route.dedup()
  route
}

// Returns the net revenue that goes to different channels under different methods. What a channel
// gets under its worst method is agreed, and the rest is disputed.
fn disputed(totals: Totals) -> Money {
  var agreed: Money = 0
  for _, credit in totals.channels {
    agreed += min(credit.kept.first, min(credit.kept.last, credit.kept.fading))
  }

  totals.net() - agreed
}

// Returns at most `count` routes, with the most disputed money first.
pub fn Routes.most_disputed(self, count: Size) -> List<Dispute> {
  var ranking = List<(Money, read Route)>()
  for route, traffic in @traffic {
    amount = disputed(traffic.totals)
    if amount > 0 { ranking.push((amount, route)) }
  }

  ranking.sort_by(((amount, route)) => (-amount, route[..]))
  ranking.first_items(count)
    .map(((amount, route)) => Dispute { route, disputed: amount, traffic: @traffic[route] })
}

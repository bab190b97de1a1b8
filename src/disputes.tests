import ./orders { Amount, Return }
import ./policy { Policy }
import ./samples { click, day, view }

// Adds an order whose contacts, named by the words of `path`, are a half-life apart.
fn Routes.sell(edit self, id: Str, amount: Amount, path: Str, returned: Amount = 0) {
  channels = path.words().list()
  contacts = List.filled_by(channels.size, index => click(channels[index], day(7 * index)))
  order = Order { id, at: day(28), amount, returns: [Return { at: day(29), amount: returned }] }
  @add(order, credit.share_out(order, none, contacts, Policy {}))
}

fn Routes.ranking(self, count: Size = 9) -> List<Text> {
  @most_disputed(count)
    .map(each => "{each.route.join(">")} {each.traffic.disputed} {each.traffic.largest_id}")
}

test "routes are ranked by the money in dispute, and not by their revenue" {
  var routes = Routes()
  routes.sell("A", 70, "a b a")  // Only fading weights give b anything, and they give it 2/7.
  routes.sell("B", 25, "b a")
  routes.sell("C", 25, "a b")
  expect routes.ranking() == ["a>b 25.00 C", "b>a 25.00 B", "a>b>a 20.00 A"]
  expect routes.ranking(1) == ["a>b 25.00 C"]
  expect routes.ranking(0) == []
}

test "orders that differ only in repeated contacts took the same route" {
  var routes = Routes()
  routes.sell("C", 7, "a b b")
  routes.sell("B", 7, "a a b")
  routes.sell("A", 9, "a b", returned: 8)
  expect routes.ranking() == ["a>b 15.00 B"]
}

test "nothing is disputed with one channel, with none, or after a full return" {
  var routes = Routes()
  routes.sell("A", 5, "a a")
  routes.sell("B", 5, "")
  routes.sell("C", 5, "a b", returned: 5)
  expect routes.ranking() == []
}

test "orders on one route that pass to different channels each keep their own dispute" {
  policy = Policy { pass_on: Set.of([Text("direct")]) }
  var routes = Routes()

  // Past a view of b, a gets at least 50.00 under every method. With a click, all 70.00 is
  // disputed.
  for middle in [view("b", day(7)), click("b", day(7))] {
    order = Order { id: middle.kind.name, at: day(28), amount: 70 }
    contacts = [click("a", day(0)), middle, click("direct", day(14))]
    routes.add(order, credit.share_out(order, none, contacts, policy))
  }

  expect routes.ranking() == ["a>b>direct 90.00 click"]
}

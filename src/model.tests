// Compares the program, from CSV to totals, with a slow model that shares none of its code.
// Times are whole days and the half-life is a day, so the model's weights are exact.
import random
import ./history { Collector }
import ./methods { Method }
import ./orders { Money }
import ./report
import ./rules_file
import ./summary { Summary }

const rules =
  `{"half_life": "1d", "limit": "5d", "channels": {"b": {"limit": "3d", "view_limit": "1d"}}}`

const channels = ["a", "b", "c"]
const kinds = ["view", "email", "click"]

data Touch { buyer: Int, day: Int, kind: Int, channel: Int, is_payment: Bool }
data Sale { buyer: Int, day: Int, cents: Int, refunds: List<Int> }
data World { touches: List<Touch>, sales: List<Sale> }

// There are few buyers and days, so that ties, repeats and the edges of limits are all common.
fn make_world(edit rng: random.Rng) -> World {
  var world = World { touches: [], sales: [] }
  for _ in 0..rng.below(40) {
    world.touches.push(Touch {
      buyer: rng.below(2),
      day: rng.below(12),
      kind: rng.below(3),
      channel: rng.below(3),
      is_payment: rng.below(5) == 0,
    })
  }

  for _ in 0..rng.below(7) {
    cents = rng.below(if rng.below(2) == 0 { 10 } else { 100_000 })
    var refunds = List<Int>()
    for _ in 0..rng.below(4) { refunds.push(rng.below(cents - refunds.sum() + 1)) }
    world.sales.push(Sale { buyer: rng.below(3), day: rng.below(12), cents, refunds })
  }

  world
}

fn World.rows(self) -> List<Text> {
  var rows = List<Text>()
  for touch in @touches {
    referrer = if touch.is_payment { "https://www.paypal.com/pay" } else { "blog.example" }
    rows.push(
      "{stamp(touch.day)},{kinds[touch.kind]},{touch.buyer},{channels[touch.channel]},{referrer},,"
    )
  }

  for id, sale in @sales {
    rows.push("{stamp(sale.day)},order,{sale.buyer},,,{id},{Money.units(sale.cents)}")
    for delay, cents in sale.refunds {
      rows.push("{stamp(sale.day + delay)},return,,,,{id},{Money.units(cents)}")
    }
  }

  rows
}

fn stamp(day: Int) -> Text { "2026-03-{(day + 1).zero_pad(2)}T12:00:00Z" }

fn World.path(self, sale: Sale) -> List<Touch> {
  var path = List<Touch>()
  for touch in @touches {
    limit = if touch.channel != 1 { 5 } else if touch.kind == 0 { 1 } else { 3 }
    is_spent = @sales.any(other => other.buyer == sale.buyer and touch.day <= other.day < sale.day)
    is_in_time = 0 <= sale.day - touch.day <= limit
    if touch.buyer == sale.buyer and is_in_time and not is_spent and not touch.is_payment {
      _ = path.push_unique(touch)
    }
  }

  path.sorted_by(touch => (touch.day, touch.kind, touch.channel))
}

// Rounds down, and then hands out the remaining cents one at a time, to whoever is owed most.
fn apportion(cents: Int, weights: [Int]) -> List<Int> {
  if cents == 0 { return List.filled(weights.size, 0) }
  whole = weights.sum()
  var parts = weights.map(weight => cents * weight / whole)
  while parts.sum() < cents {
    owed = List.filled_by(parts.size, index => cents * weights[index] - parts[index] * whole)
    most = owed.max() else panic("there are weights")
    parts[owed.find(most) else panic("it's in the list")] += 1
  }

  parts
}

// Returns the cents that each channel earned, and those that it kept.
fn World.credit(self, method: Method) -> Map<Text, (Int, Int)> {
  var credit = Map<Text, (Int, Int)>()
  for sale in @sales {
    path = @path(sale)
    var names = path.map(touch => Text(channels[touch.channel]))
    var weights = List.filled_by(path.size, index => match method {
      :first => if index == 0 { 1 } else { 0 }
      :last => if index == path.size - 1 { 1 } else { 0 }
      :fading => 2.pow(path[index].day)
    })

    if path.is_empty() { (names, weights) = (["(no contact)"], [1]) }
    earned = apportion(sale.cents, weights)
    var kept = copy earned
    for refund in sale.refunds {
      for index, cents in apportion(refund, kept) { kept[index] -= cents }
    }

    for index, name in names {
      edit sums = credit.get_or_insert(name, (0, 0))
      sums = (sums.0 + earned[index], sums.1 + kept[index])
    }
  }

  credit
}

fn run_program(rows: [Text]) -> Summary {
  var collector = Collector()
  collector.add_file(
    "in.csv",
    "time,type,customer,channel,referrer,order,amount\n{rows.join("\n")}",
  )
  summary.summarize(collector.finish(), rules_file.parse(rules))
}

test "every channel's credit matches the model" (seed: u64) {
  var rng = random.new(seed)
  world = make_world(edit rng)
  totals = run_program(world.rows()).totals
  for method in Method.all {
    found = totals.channels.map(
      (name, credit) => (name, (credit.earned.under(method).units, credit.kept.under(method).units))
    )
    expect Map.of_pairs(found) == world.credit(method)
  }

  expect totals.net().units == world.sales.sum(sale => sale.cents - sale.refunds.sum())
}

test "the order of the rows doesn't change the report" (seed: u64) {
  var rng = random.new(seed)
  var rows = make_world(edit rng).rows()
  policy = rules_file.parse(rules)
  before = report.render(run_program(rows), policy, 9)
  rng.shuffle(edit rows)
  expect report.render(run_program(rows), policy, 9) == before
}

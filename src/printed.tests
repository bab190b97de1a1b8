// Compares every word and figure that the three commands print with what the model expects.
// Only the padding is ignored, which example.tests and the commands' tests cover.
import random
import ./books { Books, make_books }
import ./explain
import ./inputs { file_of, load }
import ./ledger
import ./methods { Method }
import ./model { credit, net, parts_of, path_to }
import ./rules_file
import ./statement
import ./worlds { Sale, Timing, Touch, World, channels, make_world, stamp }

const titles = "First contact|Last contact|Fading weight"

// Puts one | between a table's cells, in place of their padding.
fn unpadded(output: Str) -> List<Text> {
  output.lines().map(line => {
    line.split_text("  ").filter(cell => not cell.is_blank()).map(cell => cell.trim()).join("|")
  })
}

fn signed(cents: Int) -> Text {
  "{if cents < 0 { "-" } else { "" }}{worlds.decimal(cents.abs())}"
}

fn money(cents: Int) -> Text { signed(cents).with_commas() }

fn cells(cents: fn(Method) -> Int) -> Text {
  [cents(:first), cents(:last), cents(:fading)].map(each => money(each)).join("|")
}

fn span(seconds: Int) -> Text {
  counts = [(seconds / 86_400, "d"), (seconds / 3600 % 24, "h"), (seconds / 60 % 60, "m")]
  if seconds == 0 { "0s" } else { counts.filter(x => x.0 > 0).map(x => "{x.0}{x.1}").join("") }
}

fn kept(world: World, sales: [Sale], channel: Str, method: Method) -> Int {
  (credit(world, sales, method).get(channel) else (0, 0)).1
}

// The channels that are on some path, with the most fading-weight credit first.
fn ranked(world: World) -> List<Text> {
  sums = credit(world, world.sales, :fading)
  sums.keys().sorted_by(channel => (-sums[channel].1, channel[..]))
}

fn revenue_lines(world: World) -> List<Text> {
  ordered = world.sales.sum(sale => sale.cents)
  [
    "{world.sales.size} order{if world.sales.size == 1 { "" } else { "s" }}|{money(ordered)}",
    "Returned|{money(ordered - world.sales.sum(net))}",
    "Net revenue|{money(world.sales.sum(net))}",
  ]
}

fn count_lines(world: World) -> List<Text> {
  var on_path = 0, false_referrals = 0, expired = 0, unanswered = 0
  for touch in model.distinct_touches(world) {
    if world.sales.any(sale => path_to(world, sale).has(touch)) {
      on_path += 1
    } else if model.is_payment(world.settings, touch) {
      false_referrals += 1
    } else if world.sales.any(sale => sale.buyer == touch.buyer and touch.at <= sale.at) {
      expired += 1
    } else {
      unanswered += 1
    }
  }

  [
    "",
    "Contacts on a path to an order|{on_path}",
    "False referrals from payment pages|{false_referrals}",
    "Beyond their time limit|{expired}",
    "With no order after them|{unanswered}",
  ]
}

fn would_claim(world: World, channel: Str) -> Int {
  world.sales
    .filter(sale => path_to(world, sale).any(touch => channels[touch.channel] == channel))
    .sum(net)
}

fn limit_cell(world: World, channel: Str) -> Text {
  index = channels.find(channel) else return ""
  usual = model.usual_limit(world.settings, index)
  view = model.view_limit(world.settings, index)
  if view == usual { "|{span(usual)}" } else { "|{span(usual)}, views {span(view)}" }
}

fn credit_lines(world: World) -> List<Text> {
  if world.sales.is_empty() { return [] }
  var lines: List<Text> = [
    "",
    "Credit after returns (weight halves every {span(model.half_life(world.settings))})",
    "Channel|Time limit|Would claim|{titles}",
  ]

  for channel in ranked(world) {
    figures = cells(method => kept(world, world.sales, channel, method))
    lines.push(
      "{channel}{limit_cell(world, channel)}|{money(would_claim(world, channel))}|{figures}"
    )
  }

  all_claimed = channels.sum(channel => would_claim(world, channel))
  lines.push("Total|{money(all_claimed)}|{cells(_ => world.sales.sum(net))}")
  lines
}

fn taken_back_lines(world: World) -> List<Text> {
  if world.sales.all(sale => net(sale) == sale.cents) { return [] }
  var lines: List<Text> = ["", "Taken back by returns", "Channel|{titles}"]
  for channel in ranked(world) {
    figures = cells(method => {
      (earned, left) = credit(world, world.sales, method)[channel]
      earned - left
    })

    if figures != "0.00|0.00|0.00" { lines.push("{channel}|{figures}") }
  }

  lines
}

fn route(world: World, sale: Sale) -> List<Text> {
  var steps = List<Text>()
  for touch in path_to(world, sale) {
    if steps.last() != channels[touch.channel] { steps.push(channels[touch.channel]) }
  }

  steps
}

// This tries every channel, where the program only looks at the first contact's.
fn disputed(world: World, sale: Sale) -> Int {
  first_kept = credit(world, [sale], :first)
  agreed = first_kept.map((channel, sums) => {
    min(sums.1, min(kept(world, [sale], channel, :last), kept(world, [sale], channel, :fading)))
  })

  net(sale) - agreed.sum()
}

fn dispute_lines(world: World, path_count: Size) -> List<Text> {
  groups = world.sales.group_by(sale => route(world, sale))
  ranking = groups
    .map((steps, sales) => (-sales.sum(sale => disputed(world, sale)), steps))
    .filter(((minus_cents, _)) => minus_cents < 0)
    .sorted()

  var lines = List<Text>()
  for index, (minus_cents, steps) in ranking.first_items(path_count) {
    if index == 0 { lines += ["", "Paths on which the methods disagree most"] }
    sales = groups[steps]
    largest = sales.sorted_by(sale => (-net(sale), "{sale.id}"))[0].id
    source = if sales.size == 1 {
      "order {largest}"
    } else {
      "{sales.size} orders, of which the largest is {largest}"
    }

    var shown = copy steps
    if steps.size > 9 {
      shown = steps[..4] + ["({steps.size - 8} more)"] + steps[steps.size - 4..]
    }

    lines += [
      "",
      "{index + 1}. {shown.join(" > ")}",
      "{money(-minus_cents)} in dispute, out of {money(sales.sum(net))} from {source}",
      "Channel|{titles}",
    ]

    for channel in Set.of(steps) {
      lines.push("{channel}|{cells(method => kept(world, sales, channel, method))}")
    }
  }

  lines
}

test "the report is the model's" (seed: u64) {
  var rng = random.new(seed)
  world = make_world(edit rng, each(Timing.all))
  path_count = rng.below(6)
  expected = revenue_lines(world)
    + count_lines(world)
    + credit_lines(world)
    + taken_back_lines(world)
    + dispute_lines(world, path_count)

  expect unpadded(model.run_report([file_of(world.rows())], world.settings, path_count)) == expected
}

fn label(touch: Touch?) -> Text {
  known = touch else return "(no contact)"
  "{stamp(known.at)}|{worlds.kinds[known.kind]}|{channels[known.channel]}"
}

fn reason(world: World, touch: Touch, sale: Sale) -> Text {
  if model.is_payment(world.settings, touch) { return "from a payment page" }
  if touch.at > sale.at { return "after the order" }
  if model.is_spent(world, touch, sale) { return "before the previous order" }
  "beyond its limit of {span(model.limit(world.settings, touch))}"
}

fn earned_lines(world: World, sale: Sale) -> List<Text> {
  var lines: List<Text> = [
    "Order {sale.id}: {money(sale.cents)} from {sale.buyer} at {stamp(sale.at)}",
    "",
    "Earned|Type|Channel|{titles}",
  ]

  path = path_to(world, sale)
  for touch in model.distinct_touches(world).filter(each => each.buyer == sale.buyer) {
    if path.find(touch) is some(index) {
      figures = cells(method => parts_of(world, sale, method)[index].earned)
      note = model.receiver_of(world, sale, touch).map(to => "|passed to {channels[to.channel]}")
      lines.push("{label(touch)}|{figures}{note else ""}")
    } else {
      lines.push("{label(touch)}|-|-|-|{reason(world, touch, sale)}")
    }
  }

  if path.is_empty() { lines.push("(no contact)|{cells(_ => sale.cents)}") }
  lines
}

fn returned_lines(world: World, sale: Sale) -> List<Text> {
  if sale.refunds.is_empty() { return [] }
  var lines: List<Text> = [""]
  for refund in sale.refunds.sorted_by(each => (each.at, each.cents)) {
    lines.push("Returned {money(refund.cents)} at {stamp(refund.at)}")
  }

  lines += ["", "Taken back|Type|Channel|{titles}"]
  for index, first_part in parts_of(world, sale, :first) {
    figures = cells(method => {
      part = parts_of(world, sale, method)[index]
      part.earned - part.kept
    })

    lines.push("{label(first_part.touch)}|{figures}")
  }

  lines
}

test "each order's explanation is the model's, with its rows in any order" (seed: u64) {
  var rng = random.new(seed)
  world = make_world(edit rng, each(Timing.all))
  var rows = world.rows()
  rng.shuffle(edit rows)
  history = load([file_of(rows)])
  policy = rules_file.parse(world.settings.json())
  for sale in world.sales {
    expect unpadded(explain.render(history, "{sale.id}", policy))
      == earned_lines(world, sale) + returned_lines(world, sale)
  }
}

fn period_name(shop: Books, period: Int) -> Text {
  stamp(period * worlds.day).first_bytes(if shop.unit == :month { 7 } else { 10 })
}

fn net_in(shop: Books, period: Int, channel: Str, method: Method) -> Int {
  shop.earned(period, channel, method) - shop.returned(period, channel, method)
}

fn ranked_in(shop: Books, period: Int) -> List<Text> {
  listed = shop.channels_in(period).map(name => (-net_in(shop, period, name, :fading), name))
  listed.sorted().map(each => each.1)
}

fn roas(net_cents: Int, spend: Int) -> Text? {
  if spend == 0 { none } else { signed(try net_cents.mul_div(100, spend, :half_up)) }
}

// One row of a period's table, which adds up these channels.
fn statement_row(shop: Books, period: Int, title: Str, names: [Text]) -> Text {
  spend = names.sum(channel => shop.spend(period, channel))
  figures = Method.all.map(method => {
    cents = names.sum(channel => net_in(shop, period, channel, method))
    "{money(cents)}|{(roas(cents, spend) else "-").with_commas()}"
  })

  "{title}|{money(spend)}|{figures.join("|")}"
}

fn statement_lines(shop: Books) -> List<Text> {
  var lines = List<Text>()
  for period in shop.periods() {
    if not lines.is_empty() { lines.push("") }
    ordered = money(shop.sales_in(period).sum(sale => sale.cents))
    lines += [
      "{period_name(shop, period)}: {ordered} ordered, {money(shop.refunded_in(period))} returned",
      "Channel|Spend|First contact|ROAS|Last contact|ROAS|Fading weight|ROAS",
    ]

    names = ranked_in(shop, period)
    for channel in names { lines.push(statement_row(shop, period, channel, [channel])) }
    lines.push(statement_row(shop, period, "Total", names))
  }

  lines
}

// Without the header.
fn csv_lines(shop: Books) -> List<Text> {
  shop.periods().flat_map(period => ranked_in(shop, period).map(channel => {
    spend = shop.spend(period, channel)
    var cells = [period_name(shop, period), channel, signed(spend)].join(",")
    for method in Method.all {
      earned = shop.earned(period, channel, method)
      returned = shop.returned(period, channel, method)
      cells.add(",{signed(earned)},{signed(returned)},{signed(earned - returned)}")
      cells.add(",{roas(earned - returned, spend) else ""}")
    }

    cells
  }))
}

test "the statement is the model's, with its rows in any order" (seed: u64) {
  var rng = random.new(seed)
  shop = make_books(edit rng, each(Timing.all))
  var rows = shop.rows()
  rng.shuffle(edit rows)
  calendar = shop.calendar()
  found =
    ledger.draw_up(load([file_of(rows)]), rules_file.parse(shop.world.settings.json()), calendar)
  expect unpadded(statement.render(found, calendar)) == statement_lines(shop)
  expect statement.render_csv(found, calendar).lines()[1..].join("\n") == csv_lines(shop).join("\n")
}

import random
import ./books { Books, make_books }
import ./inputs { file_of, load }
import ./methods { Method }
import ./rules_file
import ./summary
import ./worlds { Sale, Timing, World }

fn ledger_of(shop: Books) -> Ledger {
  draw_up(
    load([file_of(shop.rows())]),
    rules_file.parse(shop.world.settings.json()),
    shop.calendar(),
  )
}

test "every period's figures match the model" (seed: u64) {
  var rng = random.new(seed)
  shop = make_books(edit rng, each(Timing.all))
  periods = ledger_of(shop).periods
  expect periods.keys().map(start => Int(start.day_number())).sorted() == shop.periods()
  for start, period in periods {
    first_day = start.day_number()
    expect period.ordered.units == shop.sales_in(first_day).sum(sale => sale.cents)
    expect period.returned.units == shop.refunded_in(first_day)
    expect Set.of(period.lines.keys()) == shop.channels_in(first_day)
    for channel, line in period.lines {
      expect line.spend.units == shop.spend(first_day, channel)
      for method in Method.all {
        expect line.earned.under(method).units == shop.earned(first_day, channel, method)
        expect line.returned.under(method).units == shop.returned(first_day, channel, method)
      }
    }
  }
}

// Leaves out every event that's dated after this period.
fn closed_at(shop: Books, last: Int) -> Books {
  sales = shop.world.sales.filter(sale => shop.period_at(sale.at) <= last).map(sale => Sale {
    ..sale,
    refunds: sale.refunds.filter(refund => shop.period_at(refund.at) <= last),
  })

  touches = shop.world.touches.filter(touch => shop.period_at(touch.at) <= last)
  costs = shop.costs.filter(cost => shop.period_of(cost) <= last)
  Books { ..shop, world: World { ..shop.world, touches, sales }, costs }
}

test "later events never change a closed period" (seed: u64) {
  var rng = random.new(seed)
  shop = make_books(edit rng, each(Timing.all))
  var periods = ledger_of(shop).periods
  for last in reverse shop.periods() {
    periods.retain((start, _) => start.day_number() <= last)
    expect ledger_of(closed_at(shop, last)).periods == periods
  }
}

test "over all the periods, a channel has its credit in the report, and its spend" (seed: u64) {
  var rng = random.new(seed)
  shop = make_books(edit rng, each(Timing.all))
  periods = ledger_of(shop).periods.values()
  policy = rules_file.parse(shop.world.settings.json())
  reported = summary.summarize(load([file_of(shop.world.rows())]), policy).totals.channels
  for channel in ["a", "b", "c", "radio", "(no contact)"] {
    var net = ByMethod {}, spend: Money = 0
    for line in periods.filter_map(period => period.lines.get(channel)) {
      net = net.plus(line.net())
      spend += line.spend
    }

    expect net == (reported.get(channel)?.kept else ByMethod {})
    expect spend.units == shop.costs.filter(cost => cost.channel == channel).sum(cost => cost.cents)
  }
}

// Adds spend and a calendar to the model's shops, and works out their periods the slow way.
import random
import tzdata
import ./calendar { Calendar, Unit }
import ./methods { Method }
import ./model { parts_of }
import ./worlds { Sale, Timing, World, day, decimal, make_world, pick, stamp }

pub table Clocks | iana: Str {
  utc            | "UTC"
  tokyo          | "Asia/Tokyo"
  new_york       | "America/New_York"
}

// A cost that has only a date is at the start of that day in UTC.
pub data Cost { at: Int, is_date: Bool, channel: Text, cents: Int }

pub data Books { world: World, costs: List<Cost>, unit: Unit, clocks: Clocks }

pub fn make_books(edit rng: random.Rng, timing: Timing) -> Books {
  var world = make_world(edit rng, timing)

  // A return may come in any later period, or at the edge of one.
  for edit sale in world.sales {
    for edit refund in sale.refunds { refund.at += pick(edit rng, [0, 1, 20]) * rng.below(5) * day }
    sale.refunds = Set.of(sale.refunds).keys()
  }

  var costs = List<Cost>()
  for _ in 0..rng.below(9) {
    is_date = rng.below(2) == 0
    hour = if is_date { 0 } else { pick(edit rng, [0, 4, 5, 14, 15]) }
    cost = Cost {
      at: rng.below(200) * day + hour * 3600,
      is_date,
      channel: pick(edit rng, ["a", "b", "c", "radio"]),
      cents: rng.below(pick(edit rng, [1, 10, 1_000_000])),
    }

    costs += List.filled(pick(edit rng, [1, 1, 2]), cost)
  }

  Books { world, costs, unit: pick(edit rng, Unit.all), clocks: pick(edit rng, Clocks.all) }
}

pub fn Books.rows(self) -> List<Text> {
  @world.rows() + @costs.map(cost => {
    when = if cost.is_date { stamp(cost.at).first_bytes(10) } else { stamp(cost.at) }
    "{when},spend,,{cost.channel},,,{decimal(cost.cents)}"
  })
}

pub fn Books.calendar(self) -> Calendar {
  Calendar { unit: @unit, zone: tzdata.load(@clocks.iana) else panic("it's a zone") }
}

// Periods are known by their first day, counted from Thursday, January 1, 1970.
fn Books.period_on(self, days: Int) -> Int {
  match @unit {
    :week => days - (days + 3).floor_mod(7)
    :month => [-31, 0, 31, 59, 90, 120, 151, 181, 212, 243].last_where(first => first <= days)
      else panic("nothing happens before December")
  }
}

// In 1970, New York's summer time ran from April 26 until after all of these shops' events.
pub fn Books.period_at(self, second: Int) -> Int {
  hours = match @clocks {
    :utc => 0
    :tokyo => 9
    :new_york => if second < 115 * day + 7 * 3600 { -5 } else { -4 }
  }

  @period_on((second + hours * 3600).floor_div(day))
}

pub fn Books.period_of(self, cost: Cost) -> Int {
  if cost.is_date { @period_on(cost.at / day) } else { @period_at(cost.at) }
}

// Oldest first.
pub fn Books.periods(self) -> List<Int> {
  times = @world.sales.flat_map(sale => [sale.at] + sale.refunds.map(refund => refund.at))
  Set.of(times.map(at => @period_at(at)) + @costs.map(cost => @period_of(cost))).keys().sorted()
}

pub fn Books.sales_in(self, period: Int) -> List<Sale> {
  @world.sales.filter(sale => @period_at(sale.at) == period)
}

pub fn Books.refunded_in(self, period: Int) -> Int {
  refunds = @world.sales.flat_map(sale => sale.refunds)
  refunds.filter(refund => @period_at(refund.at) == period).sum(refund => refund.cents)
}

pub fn Books.channels_in(self, period: Int) -> Set<Text> {
  var listed = Set.of(@costs.filter(cost => @period_of(cost) == period).map(cost => cost.channel))
  for sale in @world.sales {
    if @period_at(sale.at) == period or sale.refunds.any(each => @period_at(each.at) == period) {
      listed.extend(parts_of(@world, sale, :first).map(part => part.channel()))
    }
  }

  listed
}

pub fn Books.spend(self, period: Int, channel: Str) -> Int {
  @costs.filter(cost => @period_of(cost) == period and cost.channel == channel).sum(x => x.cents)
}

pub fn Books.earned(self, period: Int, channel: Str, method: Method) -> Int {
  (model.credit(@world, @sales_in(period), method).get(channel) else (0, 0)).0
}

// This shares out every order twice, where the program goes through its returns once.
pub fn Books.returned(self, period: Int, channel: Str, method: Method) -> Int {
  @kept_until(period - 1, channel, method) - @kept_until(period, channel, method)
}

fn Books.kept_until(self, last: Int, channel: Str, method: Method) -> Int {
  sales = @world.sales.map(sale => Sale {
    ..sale,
    refunds: sale.refunds.filter(refund => @period_at(refund.at) <= last),
  })

  (model.credit(@world, sales, method).get(channel) else (0, 0)).1
}

// Makes up small shops for the model's tests. Times are seconds, and amounts are cents.
import random
import time

pub const channels = ["a", "b", "c"]
pub const kinds = ["view", "email", "click"]  // As contacts at the same instant are ordered.

// In the order of their hosts' names.
pub table Referrer | address: Str {
  unknown          | ""
  blog             | "blog.example/?from=paypal.com"
  encoded_stripe   | "https%3A%2F%2Fcheckout.stripe.com%2Fpay"
  klarna           | "Klarna.com"
  bank             | "https://pay.bank.example/confirm"
  paypal           | "https://www.paypal.com/pay"
  paypal_de        | "https://www.paypal.de/checkoutnow"
}

pub data Touch { buyer: Int, at: Int, kind: Int, channel: Int, referrer: Referrer }
pub data Refund { at: Int, cents: Int }
pub data Sale { id: Int, buyer: Int, at: Int, cents: Int, refunds: List<Refund> }

// What a rules file says. A setting that's none is left out of it.
pub data Limits { usual: Int?, view: Int? }

pub data Settings {
  half_life: Int?,
  general: Limits,
  by_channel: List<Limits>,
  adds_bank: Bool,
  drops_klarna: Bool,
  pass_on: List<Int>,  // A channel may be there twice.
}

pub data World { settings: Settings, touches: List<Touch>, sales: List<Sale> }

pub const day = 86_400

// On whole days, with a half-life of one day, shares often tie for a cent that's left over.
pub type Timing = whole_days | any_time

// There are few buyers and steps of time, so that ties, repeats and the edges of limits are common.
pub fn make_world(edit rng: random.Rng, timing: Timing) -> World {
  step = if timing == :whole_days { day } else { pick(edit rng, [3600, day, 5 * day]) }
  half_life: Int? = match timing {
    :whole_days => day
    :any_time => if rng.below(4) == 0 { none } else { (1 + rng.below(4)) * step / 2 }
  }

  settings = Settings {
    half_life,
    general: make_limits(edit rng, step),
    by_channel: List.filled_by(channels.size, _ => make_limits(edit rng, step)),
    adds_bank: rng.below(2) == 0,
    drops_klarna: rng.below(2) == 0,
    pass_on: List.filled_by(pick(edit rng, [0, 0, 1, 2]), _ => rng.below(channels.size)),
  }

  touches = List.filled_by(rng.below(40), _ => Touch {
    buyer: rng.below(2),
    at: make_time(edit rng, step, timing),
    kind: rng.below(kinds.size),
    channel: rng.below(channels.size),
    referrer: if rng.below(2) == 0 { :blog } else { pick(edit rng, Referrer.all) },
  })

  sales = List.filled_by(rng.below(9), id => {
    at = make_time(edit rng, step, timing)
    cents = rng.below(pick(edit rng, [10, 100_000, 1_000_000]))
    Sale { id, buyer: rng.below(3), at, cents, refunds: make_refunds(edit rng, at, cents) }
  })

  World { settings, touches, sales }
}

pub fn pick<T: Copy>(edit rng: random.Rng, choices: [T]) -> T { choices[rng.below(choices.size)] }

fn make_time(edit rng: random.Rng, step: Int, timing: Timing) -> Int {
  start = rng.below(12) * step
  if timing == :whole_days { return start }
  anywhere = rng.below(step)
  start + pick(edit rng, [0, 0, 1, anywhere])
}

fn make_limits(edit rng: random.Rng, step: Int) -> Limits {
  Limits {
    usual: if rng.below(2) == 0 { none } else { rng.below(8) * step },
    view: if rng.below(2) == 0 { none } else { rng.below(8) * step },
  }
}

// Some come at the same instant, some are tiny, and some take all that's left.
fn make_refunds(edit rng: random.Rng, ordered_at: Int, cents: Int) -> List<Refund> {
  var refunds = List<Refund>(), left = cents
  for _ in 0..rng.below(4) {
    part = rng.below(left + 1)
    refund = Refund {
      at: ordered_at + pick(edit rng, [0, day, 90 * day]),
      cents: pick(edit rng, [part, part, part, min(1, left), left]),
    }

    if refunds.has(refund) { continue }
    refunds.push(refund)
    left -= refund.cents
  }

  refunds
}

pub const header = "time,type,customer,channel,referrer,order,amount"

pub fn World.rows(self) -> List<Text> {
  var rows = @touches.map(touch => {
    source = "{channels[touch.channel]},{touch.referrer.address}"
    "{stamp(touch.at)},{kinds[touch.kind]},{touch.buyer},{source},,"
  })

  for sale in @sales {
    rows.push("{stamp(sale.at)},order,{sale.buyer},,,{sale.id},{decimal(sale.cents)}")
    for refund in sale.refunds {
      rows.push("{stamp(refund.at)},return,,,,{sale.id},{decimal(refund.cents)}")
    }
  }

  rows
}

pub fn stamp(second: Int) -> Text { time.format(Moment.from_seconds(second)).replace(".000", "") }

pub fn decimal(cents: Int) -> Text { "{cents / 100}.{(cents % 100).zero_pad(2)}" }

pub fn Settings.json(self) -> Text {
  own = List.filled_by(
    channels.size,
    index => "\"{channels[index]}\": \{{@by_channel[index].fields().join(", ")}}",
  )

  var fields = @general.fields() + field("half_life", @half_life)
  fields.push("\"channels\": \{{own.join(", ")}}")
  if @adds_bank { fields.push(`"payment_hosts": ["bank.example"]`) }
  if @drops_klarna { fields.push(`"not_payment_hosts": ["klarna.com"]`) }
  if not @pass_on.is_empty() {
    names = @pass_on.map(index => "\"{channels[index]}\"")
    fields.push("\"pass_on\": [{names.join(", ")}]")
  }

  "\{{fields.join(", ")}}"
}

fn Limits.fields(self) -> List<Text> { field("limit", @usual) + field("view_limit", @view) }

fn field(name: Str, seconds: Int?) -> List<Text> {
  if seconds is some(length) { ["\"{name}\": \"{length}s\""] } else { [] }
}

// Compares the program with a slow model that shares none of its code.
import random
import ./inputs { file_of, load }
import ./methods { Method }
import ./report
import ./rules_file
import ./summary
import ./worlds { Sale, Settings, Timing, Touch, World, channels, day, make_world }

pub fn half_life(settings: Settings) -> Int { settings.half_life else (7 * day) }

pub fn usual_limit(settings: Settings, channel: Int) -> Int {
  settings.by_channel[channel].usual else settings.general.usual else (30 * day)
}

pub fn view_limit(settings: Settings, channel: Int) -> Int {
  if settings.by_channel[channel].view is some(own) { return own }
  usual = usual_limit(settings, channel)
  if settings.general.view is some(general) and general < usual { general } else { usual }
}

pub fn limit(settings: Settings, touch: Touch) -> Int {
  if worlds.kinds[touch.kind] == "view" { return view_limit(settings, touch.channel) }
  usual_limit(settings, touch.channel)
}

pub fn is_payment(settings: Settings, touch: Touch) -> Bool {
  match touch.referrer {
    :unknown | :blog => false
    :klarna => not settings.drops_klarna
    :bank => settings.adds_bank
    :encoded_stripe | :paypal | :paypal_de => true
  }
}

// Oldest first, with no repeats.
pub fn distinct_touches(world: World) -> List<Touch> {
  var touches = List<Touch>()
  for touch in world.touches { touches.push_unique(touch) }
  touches.sorted_by(touch => (touch.at, touch.kind, touch.channel, Int(touch.referrer)))
}

pub fn is_spent(world: World, touch: Touch, sale: Sale) -> Bool {
  world.sales.any(other => other.buyer == sale.buyer and touch.at <= other.at < sale.at)
}

pub fn path_to(world: World, sale: Sale) -> List<Touch> {
  distinct_touches(world).filter(touch => {
    touch.buyer == sale.buyer
      and 0 <= sale.at - touch.at <= limit(world.settings, touch)
      and not is_spent(world, touch, sale)
      and not is_payment(world.settings, touch)
  })
}

// Walks back along the path, to the first that may have this one's shares of the sale.
pub fn receiver_of(world: World, sale: Sale, giver: Touch) -> Touch? {
  listed = world.settings.pass_on
  if not listed.has(giver.channel) { return none }
  path = path_to(world, sale)
  for touch in reverse path[..try path.find(giver)] {
    if worlds.kinds[touch.kind] is "click" | "email" and not listed.has(touch.channel) {
      return touch
    }
  }

  none
}

// Weight doubles forward from the path's start, where the program halves it back from the end.
// Whole half-lives are exact, so shares that should tie for a cent do.
fn grown_weight(elapsed: Int, half_life: Int) -> i128 {
  growth = (F64(2).ln() * F64(elapsed % half_life) / F64(half_life)).exp()
  i128((growth * F64(1 << 52)).to_int() else panic("it's below 2^53")) << (elapsed / half_life)
}

// Rounds down, and then hands out the remaining cents one at a time, to whoever is owed most.
fn apportion(cents: Int, weights: [i128]) -> List<Int> {
  if cents == 0 { return List.filled(weights.size, 0) }
  whole = weights.sum()
  var parts = weights.map(weight => Int(weight * cents / whole))
  while parts.sum() < cents {
    owed = List.filled_by(parts.size, index => weights[index] * cents - whole * parts[index])
    most = owed.max() else panic("there are weights")
    parts[owed.find(most) else panic("it's in the list")] += 1
  }

  parts
}

// What one contact got from one sale under one method. A sale with no path has one, with no
// contact.
pub data Part { touch: Touch?, earned: Int, kept: Int }

pub fn Part.channel(self) -> Text {
  if @touch is some(touch) { channels[touch.channel] } else { "(no contact)" }
}

pub fn parts_of(world: World, sale: Sale, method: Method) -> List<Part> {
  path = path_to(world, sale)
  var weights = List.filled_by(path.size, index => match method {
    :first => i128(if index == 0 { 1 } else { 0 })
    :last => i128(if index == path.size - 1 { 1 } else { 0 })
    :fading => grown_weight(path[index].at - path[0].at, half_life(world.settings))
  })

  if path.is_empty() { weights = [1] }
  var earned = List.filled(weights.size, 0)
  for index, cents in apportion(sale.cents, weights) {
    receiver = if path.is_empty() { none } else { receiver_of(world, sale, path[index]) }
    earned[path.find_where(touch => touch == receiver) else index] += cents
  }

  var kept = copy earned
  for refund in sale.refunds.sorted_by(each => (each.at, each.cents)) {
    for index, cents in apportion(refund.cents, kept.map(held => i128(held))) {
      kept[index] -= cents
    }
  }

  List.filled_by(earned.size, index => Part {
    touch: path.get(index),
    earned: earned[index],
    kept: kept[index],
  })
}

// Returns the cents that each channel earned from these sales, and those that it kept.
pub fn credit(world: World, sales: [Sale], method: Method) -> Map<Text, (Int, Int)> {
  var sums = Map<Text, (Int, Int)>()
  for part in sales.flat_map(sale => parts_of(world, sale, method)) {
    edit sum = sums.get_or_insert(part.channel(), (0, 0))
    sum = (sum.0 + part.earned, sum.1 + part.kept)
  }

  sums
}

pub fn net(sale: Sale) -> Int { sale.cents - sale.refunds.sum(refund => refund.cents) }

pub fn run_report(files: [Text], settings: Settings, path_count: Size) -> Text {
  policy = rules_file.parse(settings.json())
  report.render(summary.summarize(load(files), policy), policy, path_count)
}

test "every channel's credit matches the model" (seed: u64) {
  var rng = random.new(seed)
  world = make_world(edit rng, each(Timing.all))
  totals =
    summary.summarize(load([file_of(world.rows())]), rules_file.parse(world.settings.json())).totals
  for method in Method.all {
    found = totals.channels.map(
      (name, credit) => (name, (credit.earned.under(method).units, credit.kept.under(method).units))
    )
    expect Map.of_pairs(found) == credit(world, world.sales, method)
  }

  expect totals.net().units == world.sales.sum(net)
}

test "the order of the rows and files doesn't change the report" (seed: u64) {
  var rng = random.new(seed)
  world = make_world(edit rng, each(Timing.all))
  var rows = world.rows()
  before = run_report([file_of(rows)], world.settings, 9)
  rng.shuffle(edit rows)
  cut = rng.below(rows.size + 1)
  expect run_report([file_of(rows[..cut]), file_of(rows[cut..])], world.settings, 9) == before
}

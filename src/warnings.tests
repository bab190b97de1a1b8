import random
import server/scenarios { CommandResult }
import ./commands { File, earnings, events_csv, file, has_row, report_on, rules_json, sale_rows }
import ./inputs { load, with_headers }
import ./samples { day }
import ./worlds { pick }

const order_a = "{day(5)},order,ann,,,A,10\n"

test "the warnings count every row that was left out" {
  expect about_events(load(with_headers([order_a, order_a])))
    == ["left out 1 row that repeated a contact or an order"]

  strays = "{day(9)},return,,,,B,3\n{day(8)},return,,,,C,4"
  expect about_events(load(with_headers([order_a, order_a, order_a, strays]))) == [
    "left out 2 rows that repeated a contact or an order",
    "left out 2 returns, worth 7.00, with no order in the input. The first is of order C, at 4.csv:3",
  ]
}

test "spend is a repeat just when its time, channel and amount are all another's" {
  first = "2026-03-01T00:00:00Z,spend,,a,,,5\n{day(1)},click,ann,a,,,\n{day(1)},view,bo,b,,,"
  others = """
    2026-03-01T00:00:01Z,spend,,a,,,5
    2026-03-01,spend,,a,,,5
    2026-03-01T00:00:00Z,spend,,b,,,5
    2026-03-01T00:00:00Z,spend,,a,,,5.01
    """

  same = "2026-03-01T01:00:00+01:00,spend,ann, A,,,5.00"
  expect about_spend(load(with_headers([first, others]))) == []
  expect about_spend(load(with_headers([same, first, others, same])))
    == ["counted 2 spend rows that repeated another's time, channel and amount"]
}

test "each channel with spend but no contact is named once, though a contact needn't earn" {
  names = ["tv", "Radio", "late", "radio", "paypal.com"]
  spend = List.filled_by(names.size, index => "{day(index)},spend,,{names[index]},,,0").join("\n")
  contacts =
    "{day(9)},click,ann,Late,,,\n{day(1)},click,bo,paypal.com,,,\n{day(1)},click,bo,free,,,"
  expect about_spend(load(with_headers([order_a, spend, contacts]))) == [
    `the channel "radio" has spend, but no contact has it`,
    `the channel "tv" has spend, but no contact has it`,
  ]
}

fn some_of(edit rng: random.Rng, names: [Str]) -> List<Text> {
  rng.sample(names.map(name => Text(name)), rng.below(names.size + 1))
}

// What the warnings have in quotes, each with what comes before it.
fn quoted_in(stderr: Str) -> List<Text> { stderr.lines().map(line => Text(line.cut_last('"').0)) }

test "a heading that only resembles referrer is ignored, with a warning" with scenarios {
  rows = """
    time,type,customer,channel,Referrer URL,order,amount
    2026-03-01T09:00:00Z,click,ann,search,,,
    2026-03-08T09:00:00Z,click,ann,referral,https://www.paypal.com/,,
    2026-03-08T09:21:00Z,order,ann,,,1,90.00
    """

  events = file("events.csv", rows)
  expect earnings([events]) == ["search 90.00 0.00 30.00", "referral 0.00 90.00 60.00"]
  expect report_on([events]).stderr
    == "road: warning: events.csv has no referrer column, and \"Referrer URL\" is ignored, so payment pages may earn credit\n"
}

test "each heading that may be a file's referrer is named" (seed: u64) with scenarios {
  var rng = random.new(seed)
  lookalikes = ["Referrer URL", " HTTP_REFERER ", "ReFeR", "page.referrer", "Preferred"]
  var files = List<File>(), expected = List<Text>()
  for path in ["a.csv", "b.csv"] {
    near = some_of(edit rng, lookalikes)
    exact = pick(edit rng, ["", "", "referrer", " Referer"])
    files.push(file(path, "time,type,ref,{near.join(",")},{exact},note\n"))
    if not exact.is_empty() { continue }
    expected += near.map(name => "road: warning: {path} has no referrer column, and \"{name}")
  }

  shown = report_on([files[0], events_csv(sale_rows("1", "5", [])), files[1]])
  expect shown.exit_code == 0 and quoted_in(shown.stderr) == expected
}

test "a heading that only resembles currency is ignored, with a warning" with scenarios {
  rows = """
    time,type,customer,order,amount,Currency Code
    2026-03-03T00:00:00Z,order,ann,1,100,EUR
    2026-03-03T00:00:00Z,order,bo,2,10000,JPY
    """

  shown = report_on([file("events.csv", rows)])
  expect shown.exit_code == 0 and has_row(shown.stdout, "2 orders 10,100.00")
  expect shown.stderr
    == "road: warning: events.csv has no currency column, and \"Currency Code\" is ignored, so different currencies may be added together\n"
}

test "each heading that may be the currency of a file's amounts is named" (seed: u64)
    with scenarios {
  var rng = random.new(seed)
  lookalikes = ["Currency Code", " ORDER_CURRENCY ", "cUrReNcY2", "shop.currency", "Concurrency"]
  var files = List<File>(), expected = List<Text>()
  for path in ["a.csv", "b.csv"] {
    amount: Text = pick(edit rng, ["amount", " AMOUNT", "amounts"])
    exact: Text = pick(edit rng, ["", "", "currency", " Currency"])
    var headings = some_of(edit rng, lookalikes) + some_of(edit rng, ["referrer", "current"])
    headings += ["time", "type", amount, exact]
    rng.shuffle(edit headings)
    files.push(file(path, headings.join(",")))
    if amount == "amounts" or not exact.is_empty() { continue }
    expected += headings
      .filter(name => lookalikes.has(name))
      .map(name => "road: warning: {path} has no currency column, and \"{name}")
  }

  shown = report_on([files[0], events_csv(sale_rows("1", "5", [])), files[1]])
  expect shown.exit_code == 0 and quoted_in(shown.stderr) == expected
}

test "a rule for a misspelled channel changes nothing, and gets a warning" with scenarios {
  rows = """
    2026-03-01T09:00:00Z,view,ann,display,,,
    2026-03-08T09:00:00Z,order,ann,,,1,90.00
    """

  rules = rules_json(`{"channels": {"dispaly": {"view_limit": "1d"}}}`)
  shown = report_on([rules, events_csv(rows)])
  expect has_row(shown.stdout, "display 30d 90.00 90.00 90.00 90.00")
  expect shown == CommandResult {
    stdout: report_on([events_csv(rows)]).stdout,
    stderr: "road: warning: the rules list the channel \"dispaly\", but no contact has it\n",
  }
}

test "just the channels in the rules that no contact has are named" (seed: u64) with scenarios {
  var rng = random.new(seed)
  names = ["a", "ab", "b", "c d", "paypal.com"]
  listed = some_of(edit rng, names)
  settings = listed.map(name => "\" {name.upper_ascii()}\": \{}").join(", ")
  rules = rules_json("\{\"channels\": \{{settings}}}")

  // A contact has its channel even if it earns nothing, or is someone else's.
  used = some_of(edit rng, names)
  var rows = sale_rows("1", "5", [])
  for name in used {
    year = pick(edit rng, [2020, 2026, 2030])
    rows.add("{year}-03-19T00:00:00Z,view,{rng.below(3)},{name},,,\n")
  }

  shown = report_on([rules, events_csv(rows)])
  expect shown.exit_code == 0
  expect quoted_in(shown.stderr) == listed
    .filter(name => not used.has(name))
    .map(name => "road: warning: the rules list the channel \"{name}")
}

import ./inputs { load, problem_in, with_header }
import ./samples { day }
import ./warnings

// Each text is the rows of one file.
fn files(texts: [Str]) -> List<Text> { texts.map(rows => with_header(rows)) }

const order_a = "{day(5)},order,ann,,,A,10\n"

test "returns find their order in any file, and are put oldest first" {
  history = load(files(["{day(9)},return,,,,A,3\n{day(5)},return,,,,A,7", order_a]))
  expect history.customers["ann"].orders[0].returns
    == [Return { at: day(5), amount: 7 }, Return { at: day(9), amount: 3 }]
}

test "a return of an unknown order is set aside" {
  history = load(files([order_a, "{day(9)},return,ann,,,B,3"]))
  expect history.customers["ann"].orders[0].returns == []
  expect history.stray_returns.map(row => "{row.place}") == ["2.csv:2"]
}

test "a sale or a contact that's in two exports counts once" {
  rows = "{order_a}{day(1)},click,ann,search,,,"
  history = load(files([rows, rows]))
  expect history.customers["ann"].orders.size == 1 and history.customers["ann"].contacts.size == 1
  expect history.repeated_rows == 2
}

test "one order id can't mean two sales" {
  other = each("{day(6)},order,ann,,,A,10", "{day(5)},order,bo,,,A,10", "{day(5)},order,ann,,,A,11")
  expect problem_in(files([order_a, other]))
    == "2.csv:2: order A has another time, customer or amount at 1.csv:2"
}

test "a return that can't be right is refused" {
  expect problem_in(files([order_a, "{day(4)},return,,,,A,1"]))
    == "2.csv:2: this return is earlier than order A, at 1.csv:2"
  expect problem_in(files([order_a, "{day(7)},return,,,,A,4.01\n{day(6)},return,,,,A,6"]))
    == "2.csv:2: 4.01 is returned, but only 4.00 is left of order A"
  expect problem_in(files([order_a, "{day(7)},return,,,,A,1", "{day(7)},return,,,,A,1"]))
    == "3.csv:2: this repeats the return at 2.csv:2. Remove one, or add them up in one row"
}

test "amounts that would overflow a total are refused" {
  expect problem_in(files([order_a, "{day(5)},order,bo,,,B,92233720368547758.07"]))
    == "2.csv:2: the amounts are too large to add up"
}

test "returns that differ in their amount, their time or their order all count" {
  order_b = "{day(5)},order,ann,,,B,10\n"
  (other, returned) = each(
    ("{day(7)},return,,,,A,2", "3.00 0.00"),
    ("{day(8)},return,,,,A,1", "2.00 0.00"),
    ("{day(7)},return,,,,B,1", "1.00 1.00"),
  )

  history = load(files([order_a, order_b, "{day(7)},return,,,,A,1", other]))
  expect history.customers["ann"].orders.map(order => "{order.returned()}").join(" ") == returned
}

test "a repeated return is refused, whatever lies between its two rows" {
  between = each("{day(7)},return,,,,A,2", "{day(8)},return,,,,A,1", "{day(7)},return,,,,B,1")
  expect problem_in(files([order_a, "{day(7)},return,,,,A,1\n{between}\n{day(7)},return,,,,A,1"]))
    .starts_with("2.csv:4: this repeats the return at 2.csv:2.")
}

test "a repeated return is refused, even if its order isn't in the input" {
  expect problem_in(files(["{day(7)},return,,,,B,1", "{day(7)},return,,,,B,1"]))
    .starts_with("2.csv:2: this repeats the return at 1.csv:2.")
}

test "returns count toward the limit on amounts, and a repeated order doesn't" {
  largest = "{day(5)},order,bo,,,B,92233720368547758.07"
  expect problem_in(files([largest, largest])) == "no problem"
  expect problem_in(files([largest, "{day(7)},return,,,,C,0.01"]))
    == "2.csv:2: the amounts are too large to add up"
}

test "every spend row is kept, and counts toward the limit on amounts" {
  spend = "2026-03-01,spend,,search,,,5"
  history = load(files([spend, spend]))
  expect history.spending.size == 2 and warnings.about_events(history) == []
  expect problem_in(files(["{day(5)},order,bo,,,B,92233720368547753.07", spend, spend]))
    == "3.csv:2: the amounts are too large to add up"
}

test "ids that differ in case are different customers and orders" {
  history = load(files([order_a, "{day(1)},click,Ann,search,,,\n{day(7)},return,,,,a,1"]))
  expect history.customers["ann"].contacts == [] and history.customers["Ann"].orders == []
  expect history.stray_returns.size == 1
}

test "the warnings count every row that was left out" {
  expect warnings.about_events(load(files([order_a, order_a])))
    == ["left out 1 row that repeated a contact or an order"]

  strays = "{day(9)},return,,,,B,3\n{day(8)},return,,,,C,4"
  expect warnings.about_events(load(files([order_a, order_a, order_a, strays]))) == [
    "left out 2 rows that repeated a contact or an order",
    "left out 2 returns, worth 7.00, with no order in the input. The first is of order C, at 4.csv:3",
  ]
}

test "spend is a repeat just when its time, channel and amount are all another's" {
  first = "2026-03-01T00:00:00Z,spend,,a,,,5\n{day(1)},click,ann,a,,,\n{day(1)},view,bo,b,,,"
  others = """
    2026-03-01T00:00:01Z,spend,,a,,,5
    2026-03-01,spend,,a,,,5
    2026-03-01T00:00:00Z,spend,,b,,,5
    2026-03-01T00:00:00Z,spend,,a,,,5.01
    """

  same = "2026-03-01T01:00:00+01:00,spend,ann, A,,,5.00"
  expect warnings.about_spend(load(files([first, others]))) == []
  expect warnings.about_spend(load(files([same, first, others, same])))
    == ["counted 2 spend rows that repeated another's time, channel and amount"]
}

test "each channel with spend but no contact is named once, though a contact needn't earn" {
  names = ["tv", "Radio", "late", "radio", "paypal.com"]
  spend = List.filled_by(names.size, index => "{day(index)},spend,,{names[index]},,,0").join("\n")
  contacts =
    "{day(9)},click,ann,Late,,,\n{day(1)},click,bo,paypal.com,,,\n{day(1)},click,bo,free,,,"
  expect warnings.about_spend(load(files([order_a, spend, contacts]))) == [
    `the channel "radio" has spend, but no contact has it`,
    `the channel "tv" has spend, but no contact has it`,
  ]
}

import ./samples { day }
import ./warnings

// Each argument is the rows of one file.
fn history_of(files: [Str]) -> History {
  var collector = Collector()
  for index, rows in files {
    collector.add_file("{index + 1}.csv", "type,time,customer,order,amount,channel\n{rows}")
  }

  collector.finish()
}

fn problem_in(files: [Str]) -> Text {
  _ = history_of(files) catch bad { return "{bad.place}: {bad.problem}" }
  "no problem"
}

const order_a = "order,{day(5)},ann,A,10,\n"

test "returns find their order in any file, and are put oldest first" {
  history = history_of(["return,{day(9)},,A,3,\nreturn,{day(5)},,A,7,", order_a])
  expect history.customers["ann"].orders[0].returns
    == [Return { at: day(5), amount: 7 }, Return { at: day(9), amount: 3 }]
}

test "a return of an unknown order is set aside" {
  history = history_of([order_a, "return,{day(9)},ann,B,3,"])
  expect history.customers["ann"].orders[0].returns == []
  expect history.stray_returns.map(row => "{row.place}") == ["2.csv:2"]
}

test "a sale or a contact that's in two exports counts once" {
  rows = "{order_a}click,{day(1)},ann,,,search"
  history = history_of([rows, rows])
  expect history.customers["ann"].orders.size == 1 and history.customers["ann"].contacts.size == 1
  expect history.repeated_rows == 2
}

test "one order id can't mean two sales" {
  other = each("order,{day(6)},ann,A,10,", "order,{day(5)},bo,A,10,", "order,{day(5)},ann,A,11,")
  expect problem_in([order_a, other])
    == "2.csv:2: order A has another time, customer or amount at 1.csv:2"
}

test "a return that can't be right is refused" {
  expect problem_in([order_a, "return,{day(4)},,A,1,"])
    == "2.csv:2: this return is earlier than order A, at 1.csv:2"
  expect problem_in([order_a, "return,{day(7)},,A,4.01,\nreturn,{day(6)},,A,6,"])
    == "2.csv:2: 4.01 is returned, but only 4.00 is left of order A"
  expect problem_in([order_a, "return,{day(7)},,A,1,", "return,{day(7)},,A,1,"])
    == "3.csv:2: this repeats the return at 2.csv:2. Remove one, or add them up in one row"
}

test "amounts that would overflow a total are refused" {
  expect problem_in([order_a, "order,{day(5)},bo,B,92233720368547758.07,"])
    == "2.csv:2: the amounts are too large to add up"
}

test "returns that differ in their amount, their time or their order all count" {
  order_b = "order,{day(5)},ann,B,10,\n"
  (other, returned) = each(
    ("return,{day(7)},,A,2,", "3.00 0.00"),
    ("return,{day(8)},,A,1,", "2.00 0.00"),
    ("return,{day(7)},,B,1,", "1.00 1.00"),
  )

  history = history_of([order_a, order_b, "return,{day(7)},,A,1,", other])
  expect history.customers["ann"].orders.map(order => "{order.returned()}").join(" ") == returned
}

test "a repeated return is refused, whatever lies between its two rows" {
  between = each("return,{day(7)},,A,2,", "return,{day(8)},,A,1,", "return,{day(7)},,B,1,")
  expect problem_in([order_a, "return,{day(7)},,A,1,\n{between}\nreturn,{day(7)},,A,1,"])
    .starts_with("2.csv:4: this repeats the return at 2.csv:2.")
}

test "a repeated return is refused, even if its order isn't in the input" {
  expect problem_in(["return,{day(7)},,B,1,", "return,{day(7)},,B,1,"])
    .starts_with("2.csv:2: this repeats the return at 1.csv:2.")
}

test "returns count toward the limit on amounts, and a repeated order doesn't" {
  largest = "order,{day(5)},bo,B,92233720368547758.07,"
  expect problem_in([largest, largest]) == "no problem"
  expect problem_in([largest, "return,{day(7)},,C,0.01,"])
    == "2.csv:2: the amounts are too large to add up"
}

test "every spend row is kept, and counts toward the limit on amounts" {
  spend = "spend,2026-03-01,,,5,search"
  history = history_of([spend, spend])
  expect history.spending.size == 2 and warnings.about_events(history) == []
  expect problem_in(["order,{day(5)},bo,B,92233720368547753.07,", spend, spend])
    == "3.csv:2: the amounts are too large to add up"
}

test "ids that differ in case are different customers and orders" {
  history = history_of([order_a, "click,{day(1)},Ann,,,search\nreturn,{day(7)},,a,1,"])
  expect history.customers["ann"].contacts == [] and history.customers["Ann"].orders == []
  expect history.stray_returns.size == 1
}

test "the warnings count every row that was left out" {
  expect warnings.about_events(history_of([order_a, order_a]))
    == ["left out 1 row that repeated a contact or an order"]

  strays = "return,{day(9)},,B,3,\nreturn,{day(8)},,C,4,"
  expect warnings.about_events(history_of([order_a, order_a, order_a, strays])) == [
    "left out 2 rows that repeated a contact or an order",
    "left out 2 returns, worth 7.00, with no order in the input. The first is of order C, at 4.csv:3",
  ]
}

test "spend is a repeat just when its time, channel and amount are all another's" {
  first = "spend,2026-03-01T00:00:00Z,,,5,a\nclick,{day(1)},ann,,,a\nview,{day(1)},bo,,,b"
  others = """
    spend,2026-03-01T00:00:01Z,,,5,a
    spend,2026-03-01,,,5,a
    spend,2026-03-01T00:00:00Z,,,5,b
    spend,2026-03-01T00:00:00Z,,,5.01,a
    """

  same = "spend,2026-03-01T01:00:00+01:00,ann,,5.00, A"
  expect warnings.about_spend(history_of([first, others])) == []
  expect warnings.about_spend(history_of([same, first, others, same]))
    == ["counted 2 spend rows that repeated another's time, channel and amount"]
}

test "each channel with spend but no contact is named once, though a contact needn't earn" {
  names = ["tv", "Radio", "late", "radio", "paypal.com"]
  spend = List.filled_by(names.size, index => "spend,{day(index)},,,0,{names[index]}").join("\n")
  contacts = "click,{day(9)},ann,,,Late\nclick,{day(1)},bo,,,paypal.com\nclick,{day(1)},bo,,,free"
  expect warnings.about_spend(history_of([order_a, spend, contacts])) == [
    `the channel "radio" has spend, but no contact has it`,
    `the channel "tv" has spend, but no contact has it`,
  ]
}

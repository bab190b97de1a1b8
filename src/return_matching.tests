import ./inputs { load, problem_in, with_headers }
import ./samples { day }

const order_a = "{day(5)},order,ann,,,A,10\n"

test "returns find their order in any file, and are put oldest first" {
  history = load(with_headers(["{day(9)},return,,,,A,3\n{day(5)},return,,,,A,7", order_a]))
  expect history.customers["ann"].orders[0].returns
    == [Return { at: day(5), amount: 7 }, Return { at: day(9), amount: 3 }]
}

test "a return of an unknown order is set aside" {
  history = load(with_headers([order_a, "{day(9)},return,ann,,,B,3"]))
  expect history.customers["ann"].orders[0].returns == []
  expect history.stray_returns.map(row => "{row.place}") == ["2.csv:2"]
}

test "a return that can't be right is refused" {
  expect problem_in(with_headers([order_a, "{day(4)},return,,,,A,1"]))
    == "2.csv:2: this return is earlier than order A, at 1.csv:2"
  expect problem_in(with_headers([order_a, "{day(7)},return,,,,A,4.01\n{day(6)},return,,,,A,6"]))
    == "2.csv:2: 4.01 is returned, but only 4.00 is left of order A"
  expect problem_in(with_headers([order_a, "{day(7)},return,,,,A,1", "{day(7)},return,,,,A,1"]))
    == "3.csv:2: this repeats the return at 2.csv:2. Remove one, or add them up in one row"
}

test "returns that differ in their amount, their time or their order all count" {
  order_b = "{day(5)},order,ann,,,B,10\n"
  (other, returned) = each(
    ("{day(7)},return,,,,A,2", "3.00 0.00"),
    ("{day(8)},return,,,,A,1", "2.00 0.00"),
    ("{day(7)},return,,,,B,1", "1.00 1.00"),
  )

  history = load(with_headers([order_a, order_b, "{day(7)},return,,,,A,1", other]))
  expect history.customers["ann"].orders.map(order => "{order.returned()}").join(" ") == returned
}

test "a repeated return is refused, whatever lies between its two rows" {
  between = each("{day(7)},return,,,,A,2", "{day(8)},return,,,,A,1", "{day(7)},return,,,,B,1")
  expect problem_in(with_headers([
    order_a,
    "{day(7)},return,,,,A,1\n{between}\n{day(7)},return,,,,A,1",
  ])).starts_with("2.csv:4: this repeats the return at 2.csv:2.")
}

test "a repeated return is refused, even if its order isn't in the input" {
  expect problem_in(with_headers(["{day(7)},return,,,,B,1", "{day(7)},return,,,,B,1"]))
    .starts_with("2.csv:2: this repeats the return at 1.csv:2.")
}

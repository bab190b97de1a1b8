import ./inputs { load, problem_in, with_headers }
import ./samples { day }
import ./warnings

const order_a = "{day(5)},order,ann,,,A,10\n"

test "a sale or a contact that's in two exports counts once" {
  rows = "{order_a}{day(1)},click,ann,search,,,"
  history = load(with_headers([rows, rows]))
  expect history.customers["ann"].orders.size == 1 and history.customers["ann"].contacts.size == 1
  expect history.repeated_rows == 2
}

test "one order id can't mean two sales" {
  other = each("{day(6)},order,ann,,,A,10", "{day(5)},order,bo,,,A,10", "{day(5)},order,ann,,,A,11")
  expect problem_in(with_headers([order_a, other]))
    == "2.csv:2: order A has another time, customer or amount at 1.csv:2"
}

test "amounts that would overflow a total are refused" {
  expect problem_in(with_headers([order_a, "{day(5)},order,bo,,,B,92233720368547758.07"]))
    == "2.csv:2: the amounts are too large to add up"
}

test "returns count toward the limit on amounts, and a repeated order doesn't" {
  largest = "{day(5)},order,bo,,,B,92233720368547758.07"
  expect problem_in(with_headers([largest, largest])) == "no problem"
  expect problem_in(with_headers([largest, "{day(7)},return,,,,C,0.01"]))
    == "2.csv:2: the amounts are too large to add up"
}

test "every spend row is kept, and counts toward the limit on amounts" {
  spend = "2026-03-01,spend,,search,,,5"
  history = load(with_headers([spend, spend]))
  expect history.spending.size == 2 and warnings.about_events(history) == []
  expect problem_in(with_headers(["{day(5)},order,bo,,,B,92233720368547753.07", spend, spend]))
    == "3.csv:2: the amounts are too large to add up"
}

test "ids that differ in case are different customers and orders" {
  history = load(with_headers([order_a, "{day(1)},click,Ann,search,,,\n{day(7)},return,,,,a,1"]))
  expect history.customers["ann"].contacts == [] and history.customers["Ann"].orders == []
  expect history.stray_returns.size == 1
}

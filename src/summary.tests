import ./inputs { load, with_header }
import ./methods { ByMethod }
import ./samples { day }

fn summary_of(rows: Str) -> Summary { summarize(load([with_header(rows)]), Policy {}) }

const two_buyers = """
  {day(0)},click,ann,search,,,
  {day(7)},click,ann,email,,,
  {day(8)},order,ann,,,A,30
  {day(9)},return,,,,A,3
  {day(0)},click,bo,search,,,
  {day(1)},click,bo,search,,,
  {day(2)},order,bo,,,B,5
  {day(3)},order,bo,,,C,1
  """

test "each channel gets its shares of every order" {
  totals = summary_of(two_buyers).totals
  expect (totals.order_count, totals.ordered, totals.returned) == (3, 36, 3)
  expect totals.channels["search"].earned == ByMethod { first: 35, last: 5, fading: 15 }
  expect totals.channels["search"].kept == ByMethod { first: 32, last: 5, fading: 14 }
  expect totals.channels["email"].kept == ByMethod { first: 0, last: 27, fading: 18 }
  expect totals.channels["(no contact)"].kept == ByMethod { first: 1, last: 1, fading: 1 }
}

test "a channel claims all of each order that it touched, once" {
  expect summary_of(two_buyers).claimed.map((channel, money) => "{channel} {money}")
    == ["search 32.00", "email 27.00"]
}

test "every contact is counted once, even if two orders share it" {
  rows = """
    {day(0)},click,ann,expired,,,
    {day(39)},click,ann,counts,,,
    {day(40)},click,ann,paypal.com,,,
    {day(40)},order,ann,,,A,1
    {day(40)},order,ann,,,B,1
    {day(41)},click,ann,late,,,
    {day(1)},click,bo,never bought,,,
    """

  expect summary_of(rows).verdicts == Map.of_pairs<Verdict, Int>([
    (:counts, 1),
    (:expired, 1),
    (:payment_page, 1),
    (:after_order, 2),
  ])
}

test "a contact at the instant of its order is counted as on the path" {
  summary = summary_of("{day(1)},click,ann,search,,,\n{day(1)},order,ann,,,A,5")
  expect summary.totals.channels["search"].kept == ByMethod { first: 5, last: 5, fading: 5 }
  expect summary.verdicts == Map.of_pairs<Verdict, Int>([(:counts, 1)])
}

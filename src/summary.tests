import ./history { Collector }
import ./methods { ByMethod }
import ./samples { day }

fn summary_of(rows: Str) -> Summary {
  var collector = Collector()
  collector.add_file("in.csv", "type,time,customer,channel,order,amount\n{rows}")
  summarize(collector.finish(), Policy {})
}

const two_buyers = """
  click,{day(0)},ann,search,,
  click,{day(7)},ann,email,,
  order,{day(8)},ann,,A,30
  return,{day(9)},,,A,3
  click,{day(0)},bo,search,,
  click,{day(1)},bo,search,,
  order,{day(2)},bo,,B,5
  order,{day(3)},bo,,C,1
  """

test "each channel gets its shares of every order" {
  totals = summary_of(two_buyers).totals
  expect (totals.order_count, totals.ordered, totals.returned) == (3, 36, 3)
  expect totals.channels["search"].earned == ByMethod { first: 35, last: 5, fading: 15 }
  expect totals.channels["search"].kept == ByMethod { first: 32, last: 5, fading: 14 }
  expect totals.channels["email"].kept == ByMethod { first: 0, last: 27, fading: 18 }
  expect totals.channels["(no contact)"].kept == ByMethod { first: 1, last: 1, fading: 1 }
}

test "a channel claims all of each order that it touched, once" {
  expect summary_of(two_buyers).claimed.map((channel, money) => "{channel} {money}")
    == ["search 32.00", "email 27.00"]
}

test "every contact is counted once, even if two orders share it" {
  rows = """
    click,{day(0)},ann,expired,,
    click,{day(39)},ann,counts,,
    click,{day(40)},ann,paypal.com,,
    order,{day(40)},ann,,A,1
    order,{day(40)},ann,,B,1
    click,{day(41)},ann,late,,
    click,{day(1)},bo,never bought,,
    """

  expect summary_of(rows).verdicts == Map.of_pairs<Verdict, Int>([
    (:counts, 1),
    (:expired, 1),
    (:payment_page, 1),
    (:after_order, 2),
  ])
}

test "a contact at the instant of its order is counted as on the path" {
  summary = summary_of("click,{day(1)},ann,search,,\norder,{day(1)},ann,,A,5")
  expect summary.totals.channels["search"].kept == ByMethod { first: 5, last: 5, fading: 5 }
  expect summary.verdicts == Map.of_pairs<Verdict, Int>([(:counts, 1)])
}

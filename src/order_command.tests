// These tests run the real `road order` on a simulated machine.
import server/scenarios { CommandResult }
import ./commands { events_csv, file, road, rules_json, sale_rows }

test "an order is only found by its exact id" with scenarios {
  sale = events_csv(sale_rows("A1", "1", []))
  for id in ["A", "a1"] {
    expect road("order {id}", [sale])
      == CommandResult { exit_code: 1, stderr: "road: there's no order {id} in the input\n" }
  }
}

test "each contact that earns nothing has its reason" with scenarios {
  rows = """
    2026-03-01T12:00:00Z,click,ann,social,,,
    2026-03-01T12:00:00Z,order,ann,,,1,0.00
    2026-03-13T11:59:59Z,click,ann,affiliate,,,
    2026-03-13T12:00:00Z,email,ann,newsletter,,,
    2026-03-20T11:58:00Z,click,ann,referral,https://www.paypal.com/,,
    2026-03-20T13:00:00+01:00,click,ann,search,,,
    2026-03-20T12:00:00Z,order,ann,,,2,90.00
    2026-03-20T12:00:01Z,view,ann,display,,,
    """

  expected = """
    Order 2: 90.00 from ann at 2026-03-20T12:00:00Z

    Earned                Type   Channel     First contact  Last contact  Fading weight
    2026-03-01T12:00:00Z  click  social                  -             -              -  before the previous order
    2026-03-13T11:59:59Z  click  affiliate               -             -              -  beyond its limit of 7d
    2026-03-13T12:00:00Z  email  newsletter          90.00          0.00          30.00
    2026-03-20T11:58:00Z  click  referral                -             -              -  from a payment page
    2026-03-20T12:00:00Z  click  search               0.00         90.00          60.00
    2026-03-20T12:00:01Z  view   display                 -             -              -  after the order

    """

  rules = rules_json(`{"limit":"7d"}`)
  expect road("order 2", [rules, events_csv(rows)]) == CommandResult { stdout: expected }
}

test "only the last rules count, and their general view_limit can't lengthen a limit"
    with scenarios {
  rows = """
    2026-03-01T00:00:00Z,view,ann,display,,,
    2026-03-01T00:00:00Z,view,ann,video,,,
    2026-03-08T00:00:00Z,click,ann,search,,,
    2026-03-15T00:00:00Z,order,ann,,,1,90.00
    """

  expected = """
    Order 1: 90.00 from ann at 2026-03-15T00:00:00Z

    Earned                Type   Channel  First contact  Last contact  Fading weight
    2026-03-01T00:00:00Z  view   display              -             -              -  beyond its limit of 10d
    2026-03-01T00:00:00Z  view   video            90.00          0.00          30.00
    2026-03-08T00:00:00Z  click  search            0.00         90.00          60.00

    """

  earlier = file("old.json", `{"half_life":"1d"}`)
  rules = rules_json(`{"limit":"10d","view_limit":"60d","channels":{"video":{"view_limit":"20d"}}}`)
  expect road("order 1", [earlier, rules, events_csv(rows)]) == CommandResult { stdout: expected }
}

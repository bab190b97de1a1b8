// These tests run the real `road report`, and `road order` for the detail behind it.
import server/scenarios { CommandResult }
import ./commands { events_csv, file, has_row, road, rules_json, sale_rows }

test "a file with no events has a report of zeros" with scenarios {
  empty = file("empty.csv", "time,type\n")
  expect road("report", [empty]).stdout.starts_with("0 orders     0.00\n")
}

test "five disputed paths are listed unless more are asked for" with scenarios {
  sales =
    events_csv(["a", "b", "c", "d", "e", "f"].map(id => sale_rows(id, "1", [id, "z"])).join(""))
  expect road("report", [sales]).stdout.count(" in dispute") == 5
  expect road("report --paths 6", [sales]).stdout.count(" in dispute") == 6
}

test "a split basket is two orders on one path, however often it's exported" with scenarios {
  first = """
    time,type,customer,channel,referrer,order,amount
    2026-03-01T00:00:00Z,click,ann,social,,,
    2026-03-02T00:00:00Z,click,ann,search,,,
    2026-03-03T00:00:00Z,order,ann,,,1,30.00
    2026-03-03T00:00:00Z,order,ann,,,2,60.00
    """

  second = """
    time,type,customer,channel,referrer,order,amount
    2026-03-03T00:00:00Z,order,ann,,,2,60.00
    2026-03-02T00:00:00Z,click,ann,Search,,,
    2026-03-01T00:00:00Z,click,bo,search,,,
    2026-03-03T00:00:00Z,email,bo,newsletter,,,
    2026-03-03T00:00:00Z,order,bo,,,3,50.00
    """

  expected = """
    3 orders     140.00
    Returned       0.00
    Net revenue  140.00

    Contacts on a path to an order      4
    False referrals from payment pages  0
    Beyond their time limit             0
    With no order after them            0

    Credit after returns (weight halves every 1d)
    Channel     Time limit  Would claim  First contact  Last contact  Fading weight
    search      30d              140.00          50.00         90.00          70.00
    newsletter  30d               50.00           0.00         50.00          40.00
    social      30d               90.00          90.00          0.00          30.00
    Total                        280.00         140.00        140.00         140.00

    Paths on which the methods disagree most

    1. social > search
    90.00 in dispute, out of 90.00 from 2 orders, of which the largest is 2
    Channel  First contact  Last contact  Fading weight
    social           90.00          0.00          30.00
    search            0.00         90.00          60.00

    """

  files = [rules_json(`{"half_life":"1d"}`), file("a.csv", first), file("b.csv", second)]
  expect road("report --paths 1", files) == CommandResult {
    stdout: expected,
    stderr: "road: warning: left out 2 rows that repeated a contact or an order\n",
  }
}

test "the middle of a long path is left out" with scenarios {
  rows = """
    2026-03-01T00:00:00Z,click,ann,social,,,
    2026-03-02T00:00:00Z,click,ann,search,,,
    2026-03-03T00:00:00Z,click,ann,social,,,
    2026-03-04T00:00:00Z,click,ann,search,,,
    2026-03-05T00:00:00Z,click,ann,social,,,
    2026-03-06T00:00:00Z,click,ann,search,,,
    2026-03-07T00:00:00Z,click,ann,social,,,
    2026-03-08T00:00:00Z,click,ann,search,,,
    2026-03-09T00:00:00Z,click,ann,social,,,
    2026-03-10T00:00:00Z,click,ann,search,,,
    2026-03-11T00:00:00Z,order,ann,,,1,1023.00
    """

  expected = """
    1 order      1,023.00
    Returned         0.00
    Net revenue  1,023.00

    Contacts on a path to an order      10
    False referrals from payment pages   0
    Beyond their time limit              0
    With no order after them             0

    Credit after returns (weight halves every 1d)
    Channel  Time limit  Would claim  First contact  Last contact  Fading weight
    search   30d            1,023.00           0.00      1,023.00         682.00
    social   30d            1,023.00       1,023.00          0.00         341.00
    Total                   2,046.00       1,023.00      1,023.00       1,023.00

    Paths on which the methods disagree most

    1. social > search > social > search > (2 more) > social > search > social > search
    1,023.00 in dispute, out of 1,023.00 from order 1
    Channel  First contact  Last contact  Fading weight
    social        1,023.00          0.00         341.00
    search            0.00      1,023.00         682.00

    """

  rules = rules_json(`{"half_life":"1d"}`)
  expect road("report", [rules, events_csv(rows)]) == CommandResult { stdout: expected }
}

test "the largest amount is shared out, though the channels would claim twice that" with scenarios {
  sale = events_csv(sale_rows("A", "92233720368547758.07", ["a", "b"]))
  all = "92,233,720,368,547,758.07"
  expect has_row(
    road("report", [sale]).stdout,
    "Total 184,467,440,737,095,516.14 {all} {all} {all}",
  )
}

// Both returns are too small for the older contact to lose a cent of its fading-weight share.
const small_returns = """
  2026-03-01T00:00:00Z,click,ann,social,,,
  2026-03-22T00:00:00Z,click,ann,search,,,
  2026-03-23T00:00:00Z,order,ann,,,A,9.00
  2026-03-25T00:00:00Z,return,,,,A,0.02
  2026-03-24T00:00:00Z,return,,,,A,0.01
  """

test "a channel that lost credit under only one method is listed as losing it" with scenarios {
  expected = """
    Taken back by returns
    Channel  First contact  Last contact  Fading weight
    search            0.00          0.03           0.03
    social            0.03          0.00           0.00
    """

  expect road("report", [events_csv(small_returns)]).stdout.contains(expected)
}

test "all of an order's returns are listed, oldest first" with scenarios {
  expect road("order A", [events_csv(small_returns)]).stdout
      .lines()
      .filter(line => line.starts_with("Returned"))
    == ["Returned 0.01 at 2026-03-24T00:00:00Z", "Returned 0.02 at 2026-03-25T00:00:00Z"]
}

test "the return that's refused for being too much is the latest, and not the last row"
    with scenarios {
  rows = """
    2026-03-02T00:00:00Z,order,ann,,,1,50.00
    2026-03-20T00:00:00Z,return,,,,1,20.01
    2026-03-10T00:00:00Z,return,,,,1,30.00
    """

  expect road("report", [events_csv(rows)]) == CommandResult {
    exit_code: 1,
    stderr: "road: events.csv:3: 20.01 is returned, but only 20.00 is left of order 1\n",
  }
}

test "both commands use the rules' half-life and payment hosts" with scenarios {
  rows = """
    2026-03-01T00:00:00Z,click,ann,social,,,
    2026-03-02T00:00:00Z,click,ann,search,,,
    2026-03-03T00:00:00Z,click,ann,bank.example,,,
    2026-03-03T00:00:00Z,order,ann,,,A,9.00
    """

  files = [rules_json(`{"half_life": "1d", "payment_hosts": ["bank.example"]}`), events_csv(rows)]
  expect has_row(road("report", files).stdout, "search 30d 9.00 0.00 9.00 6.00")
  expect has_row(road("order A", files).stdout, "2026-03-02T00:00:00Z click search 0.00 9.00 6.00")
}

test "report and order print what they would without the spend rows" with scenarios {
  rows = """
    2026-03-01T09:00:00Z,click,ann,search,,,
    2026-03-02T09:00:00Z,spend,ann,social,,,30.00
    2026-03-02,spend,,search,,,12.00
    2026-03-03T09:00:00Z,order,ann,,,1,80.00
    """

  full = events_csv(rows)
  bare = events_csv(rows.lines().filter(row => not row.contains("spend")).join("\n"))
  expect has_row(road("report", [full]).stdout, "Total 80.00 80.00 80.00 80.00")

  // The rules list social, which still has no contact, and the second copy repeats the spend.
  command = each("report", "order 1")
  rules = List.filled(each(0, 1), rules_json(`{"channels": {"social": {"limit": "28d"}}}`))
  expect road(command, rules + [full]) == road(command, rules + [bare])
  expect road(command, rules + [full, full]) == road(command, rules + [bare, bare])
}

// These tests run the real `road report`, and `road order` for the detail behind it.
import server/scenarios { CommandResult }
import ./commands { events_csv, file, has_row, road, rules_json, sale_rows }

test "a file with no events has a report of zeros" with scenarios {
  empty = file("empty.csv", "time,type\n")
  expect road("report", [empty]).stdout.starts_with("0 orders     0.00\n")
}

test "five disputed paths are listed unless more are asked for" with scenarios {
  sales =
    events_csv(["a", "b", "c", "d", "e", "f"].map(id => sale_rows(id, "1", [id, "z"])).join(""))
  expect road("report", [sales]).stdout.count(" in dispute") == 5
  expect road("report --paths 6", [sales]).stdout.count(" in dispute") == 6
}

test "the largest amount is shared out, though the channels would claim twice that" with scenarios {
  sale = events_csv(sale_rows("A", "92233720368547758.07", ["a", "b"]))
  all = "92,233,720,368,547,758.07"
  expect has_row(
    road("report", [sale]).stdout,
    "Total 184,467,440,737,095,516.14 {all} {all} {all}",
  )
}

test "an order is only found by its exact id" with scenarios {
  sale = events_csv(sale_rows("A1", "1", []))
  for id in ["A", "a1"] {
    expect road("order {id}", [sale])
      == CommandResult { exit_code: 1, stderr: "road: there's no order {id} in the input\n" }
  }
}

// Both returns are too small for the older contact to lose a cent of its fading-weight share.
const small_returns = """
  2026-03-01T00:00:00Z,click,ann,social,,,
  2026-03-22T00:00:00Z,click,ann,search,,,
  2026-03-23T00:00:00Z,order,ann,,,A,9.00
  2026-03-25T00:00:00Z,return,,,,A,0.02
  2026-03-24T00:00:00Z,return,,,,A,0.01
  """

test "a channel that lost credit under only one method is listed as losing it" with scenarios {
  expected = """
    Taken back by returns
    Channel  First contact  Last contact  Fading weight
    search            0.00          0.03           0.03
    social            0.03          0.00           0.00
    """

  expect road("report", [events_csv(small_returns)]).stdout.contains(expected)
}

test "all of an order's returns are listed, oldest first" with scenarios {
  expect road("order A", [events_csv(small_returns)]).stdout
      .lines()
      .filter(line => line.starts_with("Returned"))
    == ["Returned 0.01 at 2026-03-24T00:00:00Z", "Returned 0.02 at 2026-03-25T00:00:00Z"]
}

test "both commands use the rules' half-life and payment hosts" with scenarios {
  rows = """
    2026-03-01T00:00:00Z,click,ann,social,,,
    2026-03-02T00:00:00Z,click,ann,search,,,
    2026-03-03T00:00:00Z,click,ann,bank.example,,,
    2026-03-03T00:00:00Z,order,ann,,,A,9.00
    """

  files = [rules_json(`{"half_life": "1d", "payment_hosts": ["bank.example"]}`), events_csv(rows)]
  expect has_row(road("report", files).stdout, "search 30d 9.00 0.00 9.00 6.00")
  expect has_row(road("order A", files).stdout, "2026-03-02T00:00:00Z click search 0.00 9.00 6.00")
}

test "report and order print what they would without the spend rows" with scenarios {
  rows = """
    2026-03-01T09:00:00Z,click,ann,search,,,
    2026-03-02T09:00:00Z,spend,ann,social,,,30.00
    2026-03-02,spend,,search,,,12.00
    2026-03-03T09:00:00Z,order,ann,,,1,80.00
    """

  full = events_csv(rows)
  bare = events_csv(rows.lines().filter(row => not row.contains("spend")).join("\n"))
  expect has_row(road("report", [full]).stdout, "Total 80.00 80.00 80.00 80.00")

  // The rules list social, which still has no contact, and the second copy repeats the spend.
  command = each("report", "order 1")
  rules = List.filled(each(0, 1), rules_json(`{"channels": {"social": {"limit": "28d"}}}`))
  expect road(command, rules + [full]) == road(command, rules + [bare])
  expect road(command, rules + [full, full]) == road(command, rules + [bare, bare])
}

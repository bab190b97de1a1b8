// These tests run the real main on a simulated machine.
import server/scenarios { CommandResult, run_command, start_command, write_file }
import ./commands { has_row }

const example_contacts: Str = embed "../example/contacts.csv"
const example_orders: Str = embed "../example/orders.csv"
const example_rules: Str = embed "../example/rules.json"
const expected_report: Str = embed "../test/report.txt"
const expected_order: Str = embed "../test/order.txt"

fn with_example(scene: fn()) {
  files = [
    ("contacts.csv", example_contacts),
    ("orders.csv", example_orders),
    ("rules.json", example_rules),
  ]
  scenarios.run(main, autostart: false, files: files.map(x => (x.0, x.1.bytes)), scene)
}

test "the example's report, with its files in either order" with scenarios {
  with_example(() => {
    expect run_command("report --rules rules.json contacts.csv orders.csv")
      == CommandResult { stdout: expected_report }
    expect run_command("report --rules rules.json orders.csv contacts.csv")
      == CommandResult { stdout: expected_report }
  })
}

test "--paths limits the list of disputed paths" with scenarios {
  with_example(() => {
    shown = run_command("report --rules rules.json --paths 1 contacts.csv orders.csv").stdout
    expect shown == expected_report.cut_text("\n2. ").0
  })
}

test "an order is explained, contact by contact" with scenarios {
  with_example(() => {
    expect run_command("order 1003 --rules rules.json contacts.csv orders.csv")
      == CommandResult { stdout: expected_order }
    expect run_command("order 1004 contacts.csv orders.csv").stdout
        .count("before the previous order")
      == 4
    expect run_command("order 1001 orders.csv").stdout
      .ends_with("(no contact)          19.99         19.99          19.99\n")
    expect run_command("order 9 orders.csv")
      == CommandResult { exit_code: 1, stderr: "road: there's no order 9 in the input\n" }
  })
}

test "a file with no events has a report of zeros" with scenarios {
  with_example(() => {
    write_file("empty.csv", "time,type\n")
    expect run_command("report empty.csv").stdout.starts_with("0 orders     0.00\n")
  })
}

test "repeats and stray returns change no figure, and are warned of" with scenarios {
  with_example(() => {
    write_file("old.csv", "time,type,order,amount\n2026-03-01T00:00:00Z,return,900,1200\n")
    warnings = """
      road: warning: left out 10 rows that repeated a contact or an order
      road: warning: left out 1 return, worth 1,200.00, with no order in the input. The first is of order 900, at old.csv:2

      """

    expect run_command("report --rules rules.json contacts.csv orders.csv contacts.csv old.csv")
      == CommandResult { stdout: expected_report, stderr: warnings }
  })
}

test "each failure has its exit code, and prints no figures" with scenarios {
  with_example(() => {
    write_file("bad.csv", "time,type\n2026-03-01T00:00:00Z,order\n")
    expect run_command("report orders.csv bad.csv")
      == CommandResult { exit_code: 1, stderr: "road: bad.csv:2: this row has no order\n" }
    expect run_command("report x")
      == CommandResult { exit_code: 2, stderr: "road: \"x\": no such file or folder\n" }
    write_file("bad.json", `{"half_life": "0s"}`)
    expect run_command("report --rules bad.json orders.csv") == CommandResult {
      exit_code: 2,
      stderr: "road: in the rules: half_life has to be more than zero\n",
    }

    expect run_command("report").exit_code == 2
  })
}

test "a reader that goes away ends the tool with 141" with scenarios {
  with_example(() => {
    process = start_command("report orders.csv")
    process.close_output()
    expect process.wait_for_exit(1m) == 141
  })
}

fn expect_report_or_refusal(position: u16, new_byte: u8?) {
  var input = copy example_orders.bytes
  index = Int(position) % input.size
  if new_byte is some(byte) { input[index] = byte } else { input.truncate(index) }
  {
    var collector = Collector()
    collector.add_file("contacts.csv", example_contacts)
    collector.add_file("orders.csv", input.utf8_lossy())
    history = collector.finish()  // Inside the expect, its refusal wouldn't reach the catch.
    expect report.render(summary.summarize(history, Policy {}), Policy {}, 5) != ""
  } catch BadInput(bad) {
    expect bad.place.file == "orders.csv"
  }
}

test "damaged input gives a report or is refused" (position: u16, new_byte: u8?) {
  expect_report_or_refusal(position, new_byte)
}

test "damage that moves an order after its return is handled too" {
  expect_report_or_refusal(38, '5')
}

// Both returns are too small for the older contact to lose a cent of its fading-weight share.
const small_returns = """
  time,type,customer,channel,order,amount
  2026-03-01T00:00:00Z,click,ann,social,,
  2026-03-22T00:00:00Z,click,ann,search,,
  2026-03-23T00:00:00Z,order,ann,,A,9.00
  2026-03-25T00:00:00Z,return,,,A,0.02
  2026-03-24T00:00:00Z,return,,,A,0.01
  """

test "a channel that lost credit under only one method is listed as losing it" with scenarios {
  with_example(() => {
    write_file("in.csv", small_returns)
    expected = """
      Taken back by returns
      Channel  First contact  Last contact  Fading weight
      search            0.00          0.03           0.03
      social            0.03          0.00           0.00
      """

    expect run_command("report in.csv").stdout.contains(expected)
  })
}

test "all of an order's returns are listed, oldest first" with scenarios {
  with_example(() => {
    write_file("in.csv", small_returns)
    expect run_command("order A in.csv").stdout.lines().filter(line => line.starts_with("Returned"))
      == ["Returned 0.01 at 2026-03-24T00:00:00Z", "Returned 0.02 at 2026-03-25T00:00:00Z"]
  })
}

test "both commands use the rules' half-life and payment hosts" with scenarios {
  with_example(() => {
    write_file("own.json", `{"half_life": "1d", "payment_hosts": ["bank.example"]}`)
    rows = """
      time,type,customer,channel,order,amount
      2026-03-01T00:00:00Z,click,ann,social,,
      2026-03-02T00:00:00Z,click,ann,search,,
      2026-03-03T00:00:00Z,click,ann,bank.example,,
      2026-03-03T00:00:00Z,order,ann,,A,9.00
      """

    write_file("in.csv", rows)
    expect has_row(
      run_command("report --rules own.json in.csv").stdout,
      "search 30d 9.00 0.00 9.00 6.00",
    )
    expect has_row(
      run_command("order A --rules own.json in.csv").stdout,
      "2026-03-02T00:00:00Z click search 0.00 9.00 6.00",
    )
  })
}

// One order, with a contact from each channel a day apart.
fn sale_rows(id: Str, amount: Str, channels: [Str]) -> Text {
  var rows = "2026-03-20T00:00:00Z,order,{id},,{id},{amount}\n"
  for index, channel in channels {
    rows.add("2026-03-1{index}T00:00:00Z,click,{id},{channel},,\n")
  }

  rows
}

fn write_sales(rows: Str) {
  write_file("in.csv", "time,type,customer,channel,order,amount\n{rows}")
}

test "five disputed paths are listed unless more are asked for" with scenarios {
  with_example(() => {
    write_sales(["a", "b", "c", "d", "e", "f"].map(id => sale_rows(id, "1", [id, "z"])).join(""))
    expect run_command("report in.csv").stdout.count(" in dispute") == 5
    expect run_command("report --paths 6 in.csv").stdout.count(" in dispute") == 6
  })
}

test "an order is only found by its exact id" with scenarios {
  with_example(() => {
    write_sales(sale_rows("A1", "1", []))
    for id in ["A", "a1"] {
      expect run_command("order {id} in.csv")
        == CommandResult { exit_code: 1, stderr: "road: there's no order {id} in the input\n" }
    }
  })
}

test "the largest amount is shared out, though the channels would claim twice that" with scenarios {
  with_example(() => {
    write_sales(sale_rows("A", "92233720368547758.07", ["a", "b"]))
    all = "92,233,720,368,547,758.07"
    expect has_row(
      run_command("report in.csv").stdout,
      "Total 184,467,440,737,095,516.14 {all} {all} {all}",
    )
  })
}

test "names in the input can't send control characters to the terminal" with scenarios {
  with_example(() => {
    write_sales(sale_rows("A\u{1b}", "1", ["a\u{1b}", "b"]))
    shown = run_command(each("report in.csv", "order A\u{1b} in.csv", "statement in.csv"))
    expect shown.exit_code == 0 and not shown.stdout.contains("\u{1b}")
  })
}

test "report and order print what they would without the spend rows" with scenarios {
  with_example(() => {
    rows = """
      time,type,customer,channel,order,amount
      2026-03-01T09:00:00Z,click,ann,search,,
      2026-03-02T09:00:00Z,spend,ann,social,,30.00
      2026-03-02,spend,,search,,12.00
      2026-03-03T09:00:00Z,order,ann,,1,80.00
      """

    write_file("e.csv", rows)
    write_file("bare.csv", rows.lines().filter(row => not row.contains("spend")).join("\n"))
    expect has_row(run_command("report e.csv").stdout, "Total 80.00 80.00 80.00 80.00")

    // The rules list social, which still has no contact, and the second copy repeats the spend.
    command = each("report", "order 1", "report --rules rules.json")
    expect run_command("{command} e.csv") == run_command("{command} bare.csv")
    expect run_command("{command} e.csv e.csv") == run_command("{command} bare.csv bare.csv")
  })
}

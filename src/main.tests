// These tests run the real main on a simulated machine.
import server/scenarios { CommandResult, run_command, start_command, write_file }

const example_contacts: Str = embed "../example/contacts.csv"
const example_orders: Str = embed "../example/orders.csv"
const example_rules: Str = embed "../example/rules.json"
const expected_report: Str = embed "../test/report.txt"
const expected_order: Str = embed "../test/order.txt"

fn with_example(scene: fn()) {
  files = [
    ("contacts.csv", example_contacts),
    ("orders.csv", example_orders),
    ("rules.json", example_rules),
  ]
  scenarios.run(main, autostart: false, files: files.map(x => (x.0, x.1.bytes)), scene)
}

test "the example's report, with its files in either order" with scenarios {
  with_example(() => {
    expect run_command("report --rules rules.json contacts.csv orders.csv")
      == CommandResult { stdout: expected_report }
    expect run_command("report --rules rules.json orders.csv contacts.csv")
      == CommandResult { stdout: expected_report }
  })
}

test "--paths limits the list of disputed paths" with scenarios {
  with_example(() => {
    shown = run_command("report --rules rules.json --paths 1 contacts.csv orders.csv").stdout
    expect shown == expected_report.cut_text("\n2. ").0
  })
}

test "an order is explained, contact by contact" with scenarios {
  with_example(() => {
    expect run_command("order 1003 --rules rules.json contacts.csv orders.csv")
      == CommandResult { stdout: expected_order }
    expect run_command("order 1004 contacts.csv orders.csv").stdout
        .count("before the previous order")
      == 4
    expect run_command("order 1001 orders.csv").stdout
      .ends_with("(no contact)          19.99         19.99          19.99\n")
    expect run_command("order 9 orders.csv")
      == CommandResult { exit_code: 1, stderr: "road: there's no order 9 in the input\n" }
  })
}

test "a file with no events has a report of zeros" with scenarios {
  with_example(() => {
    write_file("empty.csv", "time,type\n")
    expect run_command("report empty.csv").stdout.starts_with("0 orders     0.00\n")
  })
}

test "repeats and stray returns change no figure, and are warned of" with scenarios {
  with_example(() => {
    write_file("old.csv", "time,type,order,amount\n2026-03-01T00:00:00Z,return,900,1200\n")
    warnings = """
      road: warning: left out 10 rows that repeated a contact or an order
      road: warning: left out 1 return, worth 1,200.00, with no order in the input. The first is of order 900, at old.csv:2

      """

    expect run_command("report --rules rules.json contacts.csv orders.csv contacts.csv old.csv")
      == CommandResult { stdout: expected_report, stderr: warnings }
  })
}

test "each failure has its exit code, and prints no figures" with scenarios {
  with_example(() => {
    write_file("bad.csv", "time,type\n2026-03-01T00:00:00Z,order\n")
    expect run_command("report orders.csv bad.csv")
      == CommandResult { exit_code: 1, stderr: "road: bad.csv:2: this row has no order\n" }
    expect run_command("report x")
      == CommandResult { exit_code: 2, stderr: "road: \"x\": no such file or folder\n" }
    write_file("bad.json", `{"half_life": "0s"}`)
    expect run_command("report --rules bad.json orders.csv") == CommandResult {
      exit_code: 2,
      stderr: "road: in the rules: half_life has to be more than zero\n",
    }

    expect run_command("report").exit_code == 2
  })
}

test "a reader that goes away ends the tool with 141" with scenarios {
  with_example(() => {
    process = start_command("report orders.csv")
    process.close_output()
    expect process.wait_for_exit(1m) == 141
  })
}

test "damaged input gives a report or is refused" (position: u16, new_byte: u8?) {
  var input = copy example_orders.bytes
  index = Int(position) % input.size
  if new_byte is some(byte) { input[index] = byte } else { input.truncate(index) }
  {
    var collector = Collector()
    collector.add_file("contacts.csv", example_contacts)
    collector.add_file("orders.csv", input.utf8_lossy())
    expect report.render(summary.summarize(collector.finish(), Policy {}), Policy {}, 5) != ""
  } catch BadInput(bad) {
    expect bad.place.file == "orders.csv"
  }
}

// Both returns are too small for the older contact to lose a cent of its fading-weight share.
const small_returns = """
  time,type,customer,channel,order,amount
  2026-03-01T00:00:00Z,click,ann,social,,
  2026-03-22T00:00:00Z,click,ann,search,,
  2026-03-23T00:00:00Z,order,ann,,A,9.00
  2026-03-25T00:00:00Z,return,,,A,0.02
  2026-03-24T00:00:00Z,return,,,A,0.01
  """

test "a channel that lost credit under only one method is listed as losing it" with scenarios {
  with_example(() => {
    write_file("in.csv", small_returns)
    expected = """
      Taken back by returns
      Channel  First contact  Last contact  Fading weight
      search            0.00          0.03           0.03
      social            0.03          0.00           0.00
      """

    expect run_command("report in.csv").stdout.contains(expected)
  })
}

test "all of an order's returns are listed, oldest first" with scenarios {
  with_example(() => {
    write_file("in.csv", small_returns)
    expect run_command("order A in.csv").stdout.lines().filter(line => line.starts_with("Returned"))
      == ["Returned 0.01 at 2026-03-24T00:00:00Z", "Returned 0.02 at 2026-03-25T00:00:00Z"]
  })
}

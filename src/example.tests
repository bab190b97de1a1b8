// These tests run the real commands on the files in example/.
import server/scenarios { CommandResult }
import ./commands { file, road }
import ./events { BadInput }
import ./inputs { load }
import ./policy { Policy }
import ./report
import ./summary

const contacts_text: Str = embed "../example/contacts.csv"
const orders_text: Str = embed "../example/orders.csv"
const rules_text: Str = embed "../example/rules.json"
const expected_report: Str = embed "../test/report.txt"
const expected_order: Str = embed "../test/order.txt"

const contacts = file("contacts.csv", contacts_text)
const orders = file("orders.csv", orders_text)
const rules = file("rules.json", rules_text)

test "the example's report, with its files in either order" with scenarios {
  expect road("report", [rules, contacts, orders]) == CommandResult { stdout: expected_report }
  expect road("report", [rules, orders, contacts]) == CommandResult { stdout: expected_report }
}

test "--paths limits the list of disputed paths" with scenarios {
  expect road("report --paths 1", [rules, contacts, orders]).stdout
    == expected_report.cut_text("\n2. ").0
}

test "an order is explained, contact by contact" with scenarios {
  expect road("order 1003", [rules, contacts, orders]) == CommandResult { stdout: expected_order }
  expect road("order 1004", [contacts, orders]).stdout.count("before the previous order") == 4
  expect road("order 1001", [orders]).stdout
    .ends_with("(no contact)          19.99         19.99          19.99\n")
  expect road("order 9", [orders])
    == CommandResult { exit_code: 1, stderr: "road: there's no order 9 in the input\n" }
}

test "repeats and stray returns change no figure, and are warned of" with scenarios {
  stray = file("old.csv", "time,type,order,amount\n2026-03-01T00:00:00Z,return,900,1200\n")
  warnings = """
    road: warning: left out 10 rows that repeated a contact or an order
    road: warning: left out 1 return, worth 1,200.00, with no order in the input. The first is of order 900, at old.csv:2

    """

  expect road("report", [rules, contacts, orders, contacts, stray])
    == CommandResult { stdout: expected_report, stderr: warnings }
}

fn expect_report_or_refusal(position: u16, new_byte: u8?) {
  var input = copy orders.text.bytes
  index = Int(position) % input.size
  if new_byte is some(byte) { input[index] = byte } else { input.truncate(index) }
  {
    // Inside the expect, its refusal wouldn't reach the catch.
    history = load([contacts.text, input.utf8_lossy()])
    expect report.render(summary.summarize(history, Policy {}), Policy {}, 5) != ""
  } catch BadInput(bad) {
    expect bad.place.file == "2.csv"
  }
}

test "damaged input gives a report or is refused" (position: u16, new_byte: u8?) {
  expect_report_or_refusal(position, new_byte)
}

test "damage that moves an order after its return is handled too" {
  expect_report_or_refusal(38, '5')
}

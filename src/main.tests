// These tests cover what all the commands share: their exit codes, and what reaches the terminal.
import server/scenarios { CommandResult, start_command }
import ./commands { events_csv, file, road, rules_json, sale_rows, with_files }

const one_sale = events_csv(sale_rows("1", "5", []))

test "each failure has its exit code, and prints no figures" with scenarios {
  expect road("report", [one_sale, file("bad.csv", "time,type\n2026-03-01T00:00:00Z,order\n")])
    == CommandResult { exit_code: 1, stderr: "road: bad.csv:2: this row has no order\n" }
  expect road("report x", [])
    == CommandResult { exit_code: 2, stderr: "road: \"x\": no such file or folder\n" }
  expect road("report", [rules_json(`{"half_life": "0s"}`), one_sale]) == CommandResult {
    exit_code: 2,
    stderr: "road: in the rules: half_life has to be more than zero\n",
  }

  expect road("report", []).exit_code == 2
}

test "a reader that goes away ends the tool with 141" with scenarios {
  with_files([one_sale], () => {
    process = start_command("report events.csv")
    process.close_output()
    expect process.wait_for_exit(1m) == 141
  })
}

test "names in the input can't send control characters to the terminal" with scenarios {
  sale = events_csv(sale_rows("A\u{1b}", "1", ["a\u{1b}", "b"]))
  shown = road(each("report", "order A\u{1b}", "statement"), [sale])
  expect shown.exit_code == 0 and not shown.stdout.contains("\u{1b}")
}

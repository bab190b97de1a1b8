// Every line of a file is read as a row of its own, or else the user is told.
import random
import server/scenarios { CommandResult }
import ./commands { events_csv, has_row, report_on }
import ./inputs { load, problem_in }
import ./warnings
import ./worlds { make_world, pick }

type Sheet = List<List<Text>>

const line_breaks = ["\n", "\r\n", "\r"]

// The rows of a generated shop under their header, with a currency, and notes somewhere.
fn make_sheet(edit rng: random.Rng) -> Sheet {
  var lines: List<Text> = [worlds.header]
  for row in make_world(edit rng, :any_time).rows() { lines.push_unique(row) }
  var sheet = lines.map(line => line.split(',').map(value => Text(value)))
  position = rng.below(sheet[0].size + 1)
  for index, edit row in sheet {
    row.push(if index == 0 { "currency" } else { "EUR" })
    row.insert(position, "note")
  }

  sheet
}

fn written(rows: [List<Text>]) -> Text { rows.map(row => row.join(",") + "\n").join("") }

// Puts a line break anywhere in a cell, even among the spaces around it.
fn broken(edit rng: random.Rng, cell: Str) -> Text {
  at = pick(edit rng, [0, cell.size / 2, cell.size])
  "\"{cell[..at]}{pick(edit rng, line_breaks)}{cell[at..]}\""
}

test "rows between two stray quotes are never lost in silence" (seed: u64) {
  var rng = random.new(seed)
  var sheet = make_sheet(edit rng)
  if sheet.size == 1 { return }
  first = rng.below(sheet.size - 1)
  last = rng.between(first + 1, sheet.size - 1)
  column = rng.below(sheet[0].size)
  other_column = rng.below(sheet[0].size)
  sheet[first][column].insert(0, "\"")
  sheet[last][pick(edit rng, [column, column, other_column])].add("\"")

  history = load([written(sheet)]) catch _ { return }
  expect warnings.about_events(history)
    .any(warning => warning.ends_with("starts at 1.csv:{first + 1}"))
}

test "a line break in any column that's read is refused, at the start of its row" (seed: u64) {
  var rng = random.new(seed)
  sheet = make_sheet(edit rng)
  if sheet.size == 1 { return }
  for column, heading in sheet[0] {
    if heading == "note" { continue }
    row = rng.between(1, sheet.size - 1)
    var damaged = copy sheet
    damaged[row][column] = broken(edit rng, sheet[row][column])
    expect problem_in([written(damaged)])
      .starts_with("1.csv:{row + 1}: this row's {heading} has a line break")
  }
}

test "line breaks in notes and headings change nothing, and get one warning" (seed: u64) {
  var rng = random.new(seed)
  sheet = make_sheet(edit rng)
  notes = sheet[0].find("note") else panic("it has notes")
  cut = rng.between(1, sheet.size)
  var sheets: List<Sheet> = [copy sheet[..cut], sheet[..1] + sheet[cut..]], places = List<Text>()
  for file, edit rows in sheets {
    for index in 0..rows.size {
      if rng.below(8) > 0 { continue }
      places.push("{file + 1}.csv:{written(rows[..index]).count("\n") + 1}")
      rows[index][notes] = broken(edit rng, "note")
      if index == 0 {
        rows[0] = rows[0].map(name => if name == "type" { "\"type\n\"" } else { name })
      }
    }
  }

  history = load(sheets.map(rows => written(rows)))
  expect history.customers == load([written(sheet)]).customers
  expect warnings.about_events(history) == places.first_items(1).map(first => {
    rows = if places.size == 1 { "1 row" } else { "{places.size} rows" }
    "found {rows} with a line break in a cell, where a stray quote could hide other rows. The first starts at {first}"
  })
}

test "a line break counts even in a row that's otherwise empty" {
  headings: List<Text> = ["time", "type", "note"]
  blank: Text = "\"\n\""
  expect problem_in([written([headings, ["", blank]])])
    .starts_with("1.csv:2: this row's type has a line")
  history = load([written([[blank], headings, ["", "", blank]])])
  expect warnings.about_events(history)[0].starts_with("found 2 rows")
}

test "a stray quote that swallows an order is refused" with scenarios {
  rows = """
    2026-03-01T08:00:00Z,click,cy,social,,,
    2026-03-01T09:00:00Z,click,ann,search,"https://a.example/,,
    2026-03-01T09:21:00Z,order,ann,,,1,80.00
    2026-03-02T09:00:00Z,click,bo,search,https://b.example/?q=24",,
    """

  expect report_on([events_csv(rows)]) == CommandResult {
    exit_code: 1,
    stderr: "road: events.csv:3: this row's referrer has a line break. Look for a stray quote\n",
  }
}

test "a note may run over lines, with a warning" with scenarios {
  rows = """
    time,type,customer,order,amount,note
    2026-03-01T09:00:00Z,order,ann,1,10.00,
    2026-03-02T09:00:00Z,order,bo,2,500.00,"Leave it
    at the back door"
    2026-03-03T09:00:00Z,order,cy,3,20.00,
    """

  shown = report_on([commands.file("events.csv", rows)])
  expect shown.exit_code == 0 and has_row(shown.stdout, "3 orders 530.00")
  expect has_row(shown.stdout, "(no contact) 0.00 530.00 530.00 530.00")
  expect shown.stderr
    == "road: warning: found 1 row with a line break in a cell, where a stray quote could hide other rows. The first starts at events.csv:3\n"
}

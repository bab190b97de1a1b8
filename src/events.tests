import random
import ./inputs { problem_in, with_header }
import ./samples { click, day }
import ./worlds { make_world, pick }

const header = "time,type,customer,channel,referrer,order,amount\n"

fn read_all(text: Str) -> List<Event> {
  var found = List<Event>()
  _ = read_each("in.csv", text, (event, _) => found.push(event))
  found
}

test "contacts, orders and returns are read" {
  text = """
    {header}1970-01-02T01:00:00+01:00, Click ,Ann,Paid Search,"https://Google.com/?q=a,b",,
    1970-01-03T00:00:00Z,order,Ann,,,A-1,19.9
    1970-01-04T00:00:00Z,return,,,,A-1,5
    """

  expect read_all(text) == [
    :contacted("Ann", Contact {
      ..click("paid search", day(1)),
      referrer: hosts.Host { name: "google.com" },
    }),
    :transacted(:ordered("Ann", Order { id: "A-1", at: day(2), amount: 19.90 }), ""),
    :transacted(:returned("A-1", Return { at: day(3), amount: 5 }), ""),
  ]
}

test "columns are found by name, in a file as a spreadsheet saves it" {
  text =
    "\u{feff}Channel,Note,Type,Referer,Customer,Time\r\na,hi,click,b,Ann,1970-01-02T00:00:00Z\r\n"
  expect read_all(text)
    == [:contacted("Ann", Contact { ..click("a", day(1)), referrer: hosts.Host { name: "b" } })]
}

test "an empty row is skipped, even if it has its commas" {
  expect read_all("{header}\n,,,,,,\n , ,,,,,\n") == []
}

test "names ignore the spaces around them, and channels ignore case in any alphabet" {
  text = " time , type ,customer,channel\n1970-01-02T00:00:00Z,click,\u{a0}Ann ,ÉTÉ\u{a0}"
  expect read_all(text) == [:contacted("Ann", click("été", day(1)))]
}

test "times are read to the microsecond" {
  expect read_all("{header}1970-01-02T00:00:00.000001999Z,click,Ann,a,,,")
    == [:contacted("Ann", click("a", day(1) + 1us))]
}

test "a row that can't be understood is refused, with its line" {
  (row, problem) = each(
    (
      "2026-03-01T09:30:00Z,visit,Ann,a,,,",
      `the type "visit" isn't view, click, email, order, return`,
    ),
    ("2026-03-01T09:30:00,click,Ann,a,,,", `"2026-03-01T09:30:00" isn't a time with a zone`),
    ("2026-02-30T09:30:00Z,click,Ann,a,,,", `"2026-02-30T09:30:00Z" isn't a time with a zone`),
    ("2026-03-01T09:30:00Z,click,,a,,,", "this row has no customer"),
    ("2026-03-01T09:30:00Z,view,Ann, ,,,", "this row has no channel"),
    ("2026-03-01T09:30:00Z,view,Ann,(No contact),,,", "a channel can't be named (no contact)"),
    ("2026-03-01T09:30:00Z,order,Ann,,,,5", "this row has no order"),
    ("2026-03-01T09:30:00Z,order,,,,A,5", "this row has no customer"),
    (",order,Ann,,,A,5", "this row has no time"),
    ("2026-03-01T09:30:00Z,,Ann,,,A,5", "this row has no type"),
    ("2026-03-01T09:30:00Z,order,Ann,,,A,1,200.00", "a row has a different number of cells"),
    ("2026-03-01T09:30:00Z,click,Ann,a", "a row has a different number of cells"),
    ("2026-03-01T09:30:00Z,return,,,,,5", "this row has no order"),
    ("2026-03-01T09:30:00Z,return,,,,A,", "this row has no amount"),
    ("2026-03-01T09:30:00Z,order,Ann,,,A,5.001", `"5.001" isn't an amount in whole cents`),
    ("2026-03-01T09:30:00Z,return,,,,A,-5", "the amount -5 is negative"),
    ("2026-03-01T09:30:00Z,\"order", "a quote isn't closed"),
  )

  expect problem_in([with_header("{row}\n")]).starts_with("1.csv:2: {problem}")
}

test "spend is read, with a time or with a date alone" {
  text = """
    {header}1970-01-02T01:00:00+01:00, Spend ,Ann,Paid Search,paypal.com,A-1,19.9
     1970-01-03 ,spend,,radio,,,0
    """

  expect read_all(text) == [
    :transacted(:spent(Spend { when: :at(day(1)), channel: "paid search", amount: 19.90 }), ""),
    :transacted(:spent(Spend { when: :on(time.date(day(2))), channel: "radio", amount: 0 }), ""),
  ]
}

test "a spend row is refused for what any other row would be" {
  (row, problem) = each(
    (",spend,,a,,,5", "this row has no time"),
    ("2026-02-30,spend,,a,,,5", `"2026-02-30" isn't a date, such as 2026-03-01, or a time`),
    ("2026-03,spend,,a,,,5", `"2026-03" isn't a date`),
    ("2026-03-01T09:30:00,spend,,a,,,5", `"2026-03-01T09:30:00" isn't a date`),
    ("2026-03-01,spend,,,,,5", "this row has no channel"),
    ("2026-03-01,spend,,(No contact),,,5", "a channel can't be named (no contact)"),
    ("2026-03-01,spend,,a,,,", "this row has no amount"),
    ("2026-03-01,spend,,a,,,5.001", `"5.001" isn't an amount in whole cents`),
    ("2026-03-01,spend,,a,,,-5", "the amount -5 is negative"),
  )

  expect problem_in([with_header("{row}\n")]).starts_with("1.csv:2: {problem}")
}

test "no other row may have a date alone" {
  kind = each("view", "click", "email", "order", "return")
  expect problem_in([with_header("2026-03-01,{kind},Ann,a,,A,5")])
    .starts_with(`1.csv:2: "2026-03-01" isn't a time with a zone`)
}

test "a type that only resembles one of the six is refused, and not guessed at" {
  written =
    each("refund", "returned", "returns", "purchase", "sale", "orders", "impression", "open")
  expect problem_in([with_header("2026-03-01T09:30:00Z,{written},Ann,a,,A,5")])
    == "1.csv:2: the type \"{written}\" isn't view, click, email, order, return or spend"
}

test "a file with no header is refused" {
  text = each("", "time,customer\n", "type,customer\n", "2026-03-01T09:30:00Z,click,Ann,a\n")
  expect problem_in([text])
    == "1.csv:1: the first row has to name the columns, including time and type"
}

test "both spellings of referrer in one file are refused, since either may hold a payment page" {
  expect problem_in(["time,type,referrer,referer\n"]) == "1.csv:1: two columns have the same name"
}

test "a column that's read can't be there twice" {
  columns = "{header.trim()},currency"
  for column in columns.split(',') {
    expect problem_in(["{column},{columns}"]) == "1.csv:1: two columns have the same name"
  }
}

test "a heading ignores the same spaces as a cell does" {
  text = "time,type,customer,channel,Referrer\u{a0}\n1970-01-02T00:00:00Z,click,Ann,a,paypal.com"
  expect read_all(text) == [
    :contacted("Ann", Contact {
      ..click("a", day(1)),
      referrer: hosts.Host { name: "paypal.com" },
    }),
  ]
}

test "unknown columns are ignored, even if they have the same name" {
  text = "time,type,customer,channel,Note,Note\n1970-01-02T00:00:00Z,click,Ann,a,x,y"
  expect read_all(text) == [:contacted("Ann", click("a", day(1)))]
}

test "an empty row is skipped, whatever its length, and even above the header" {
  expect read_all(each("{header} \n", "{header},,\n", ",,,,,,\n{header}")) == []
}

// Adds unknown columns and empty rows anywhere. No cell in `rows` may be quoted.
fn with_clutter(edit rng: random.Rng, rows: [Text]) -> List<Text> {
  var cells = rows.map(row => row.split(',').map(value => Text(value)))
  for _ in 0..rng.below(4) {
    position = rng.below(cells[0].size + 1)
    for edit row in cells {
      row.insert(position, pick(edit rng, ["", "note", "Note", "times"]))
    }
  }

  var lines = cells.map(row => row.join(","))
  for _ in 0..rng.below(4) {
    empty = List.filled_by(1 + rng.below(12), _ => Text(pick(edit rng, ["", " ", "\u{a0}"])))
    lines.insert(rng.below(lines.size + 1), empty.join(","))
  }

  lines
}

test "unknown columns and empty rows never change the events that are read" (seed: u64) {
  var rng = random.new(seed)
  rows = [Text(worlds.header)] + make_world(edit rng, :any_time).rows()
  expect read_all(with_clutter(edit rng, rows).join("\n")) == read_all(rows.join("\n"))
}

// Amounts that are marked with different currencies are never added together.
import random
import server/scenarios { CommandResult }
import ./commands { file, has_row, report_on }
import ./inputs { file_of, load, problem_in }
import ./worlds { make_world, pick }

// The ways to write one currency. No two currencies share any.
const spellings: List<List<Text>> = [["EUR", "eur", " Eur\u{a0}"], ["JPY"], ["РУБ", "руб"]]

// A row with an amount, and which currency it's marked with.
data Mark { place: Text, currency: Int, written: Text }

// Has spend, a repeated order and a return of an unknown one, which take no part in the report.
fn make_rows(edit rng: random.Rng) -> List<Text> {
  var rows = make_world(edit rng, :any_time).rows()
  rows += List.filled(2, Text("2026-03-01T00:00:00Z,order,ann,,,twice,5"))
  rows.push("2026-03-01T00:00:00Z,return,,,,unknown,5")
  rows += ["2026-03-01,spend,,a,,,5", "2026-03-01T00:00:00Z,spend,,b,,,0"]
  rng.shuffle(edit rows)
  rows
}

test "input is refused just when its amounts name two currencies" (seed: u64) {
  var rng = random.new(seed)
  rows = make_rows(edit rng)
  var files = List.filled(3, List.filled(1, Text("{worlds.header},currency"))), marks = List<Mark>()
  for row in rows {
    index = rng.below(files.size)
    has_amount = not row.ends_with(",")
    currency = if has_amount and rng.below(8) > 0 { 0 } else { rng.below(spellings.size) }
    is_marked = rng.below(3) > 0
    written = if is_marked {
      pick(edit rng, spellings[currency])
    } else {
      pick(edit rng, ["", " "])
    }

    files[index].push("{row},{written}")
    if has_amount and is_marked {
      marks.push(Mark { place: "{index + 1}.csv:{files[index].size}", currency, written })
    }
  }

  history = load(files.map(lines => lines.join("\n"))) catch bad {
    here = marks.first_where(mark => mark.place == "{bad.place}") else panic("{bad.problem}")
    there = marks.first_where(mark => bad.problem.ends_with(" at {mark.place}"))
      else panic("{bad.problem}")
    expect here.currency != there.currency
    expect [here, there].all(mark => bad.problem.contains(unicode.trim(mark.written)))
    return
  }

  expect marks.all(mark => mark.currency == marks[0].currency)
  expect history.customers == load([file_of(rows)]).customers
}

test "a row counts even if it's left out of the figures" {
  header: Text = "time,type,customer,order,amount,currency"
  order: Text = "2026-03-01T00:00:00Z,order,ann,A,5"
  other = each(order, "2026-03-02T00:00:00Z,return,,unknown,5")
  expect problem_in(["{header}\n{order},EUR\n{other},usd"])
    == "1.csv:3: this row is in usd, and can't be added to the one in EUR at 1.csv:2"
}

test "orders in two currencies are refused" with scenarios {
  header = "time,type,customer,order,amount,currency"
  eu = file("eu.csv", "{header}\n2026-03-01T09:00:00Z,order,ann,1,100.00,EUR\n")
  jp = file("jp.csv", "{header}\n2026-03-01T09:00:00Z,order,bo,2,10000,JPY\n")
  expect report_on([eu, jp]) == CommandResult {
    exit_code: 1,
    stderr: "road: jp.csv:2: this row is in JPY, and can't be added to the one in EUR at eu.csv:2\n",
  }
}

test "spend in a second currency is refused" with scenarios {
  order = "2026-03-03T09:00:00Z,order,ann,1,80.00,EUR"
  orders = file("orders.csv", "time,type,customer,order,amount,currency\n{order}\n")
  spend = file("spend.csv", "time,type,channel,amount,currency\n2026-03-02,spend,search,12.00,USD")
  expect report_on([orders, spend]) == CommandResult {
    exit_code: 1,
    stderr: "road: spend.csv:2: this row is in USD, and can't be added to the one in EUR at orders.csv:2\n",
  }
}

test "one currency changes nothing, however it's written" with scenarios {
  rows = [
    "time,type,customer,channel,order,amount,Currency",
    "2026-03-01T08:00:00Z,click,ann,search,,,USD",
    "2026-03-01T09:00:00Z,order,ann,,1,100.00,EUR",
    "2026-03-02T09:00:00Z,order,bo,,2,50.00,",
    "2026-03-05T09:00:00Z,return,ann,,1,30.00, eur ",
  ]

  marked = file("marked.csv", rows.join("\n"))
  unmarked = file("unmarked.csv", rows.map(row => row.cut_last(',').0).join("\n"))
  shown = report_on([marked])
  expect shown == CommandResult { stdout: report_on([unmarked]).stdout }
  expect has_row(shown.stdout, "Total 70.00 120.00 120.00 120.00")
}

// Lays out the statement.
import unicode
import ./calendar { Calendar }
import ./display { money }
import ./ledger { Ledger, Line, Period }
import ./methods { Method }
import ./roas

pub fn render(ledger: Ledger, calendar: Calendar) -> Text {
  starts = ledger.periods.keys().sorted()
  starts.map(start => section(calendar.name_of(start), ledger.periods[start])).join("\n")
}

fn section(name: Str, period: Period) -> Text {
  var header: List<Text> = ["Channel", "Spend"]
  for method in Method.all { header += [method.title, "ROAS"] }

  var rows: List<List<Text>> = [header], total = Line {}
  for (channel, line) in ranked(period) {
    rows.push(table_row(channel, line))
    total = total.plus(line)
  }

  rows.push(table_row("Total", total))
  lines =
    unicode.format_table(rows, [:left, :right, :right, :right, :right, :right, :right, :right])
  "{name}: {money(period.ordered)} ordered, {money(period.returned)} returned\n{lines}"
}

fn table_row(label: Str, line: Line) -> List<Text> {
  var cells: List<Text> = [label, money(line.spend)]
  for method in Method.all {
    net = line.net().under(method)
    cells += [money(net), roas.text(net, line.spend)?.with_commas() else "-"]
  }

  cells
}

// Returns the channels with the highest fading-weight net first.
fn ranked(period: Period) -> List<(Text, Line)> {
  var lines = period.lines.map((channel, line) => (channel, line))
  lines.sort_by(((channel, line)) => (-line.net().fading, channel[..]))
  lines
}

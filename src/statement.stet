// Lays out the statement, as tables or as CSV.
import printf
import unicode
import ./calendar { Calendar }
import ./display { money }
import ./ledger { Ledger, Line, Period }
import ./methods { Method }
import ./roas

pub fn render(ledger: Ledger, calendar: Calendar) -> Text {
  starts = ledger.periods.keys().sorted()
  starts.map(start => section(calendar.name_of(start), ledger.periods[start])).join("\n")
}

fn section(name: Str, period: Period) -> Text {
  var header: List<Text> = ["Channel", "Spend"]
  for method in Method.all { header += [method.title, "ROAS"] }

  var rows: List<List<Text>> = [header], total = Line {}
  for (channel, line) in ranked(period) {
    rows.push(table_row(channel, line))
    total = total.plus(line)
  }

  rows.push(table_row("Total", total))
  lines =
    unicode.format_table(rows, [:left, :right, :right, :right, :right, :right, :right, :right])
  "{name}: {money(period.ordered)} ordered, {money(period.returned)} returned\n{lines}"
}

fn table_row(label: Str, line: Line) -> List<Text> {
  var cells: List<Text> = [label, money(line.spend)]
  for method in Method.all {
    net = line.net().under(method)
    cells += [money(net), roas.text(net, line.spend)?.with_commas() else "-"]
  }

  cells
}

pub fn render_csv(ledger: Ledger, calendar: Calendar) -> Text {
  var text = "period,channel,spend"
  for method in Method.all {
    for figure in ["earned", "returned", "net", "roas"] { text.add(",{method.name}_{figure}") }
  }

  text.push('\n')
  for start in ledger.periods.keys().sorted() {
    for (channel, line) in ranked(ledger.periods[start]) {
      text.add("{calendar.name_of(start)},{channel_cell(channel)},{csv_figures(line)}\n")
    }
  }

  text
}

fn csv_figures(line: Line) -> Text {
  var text = "{line.spend}"
  for method in Method.all {
    net = line.net().under(method)
    text.add(",{line.earned.under(method)},{line.returned.under(method)},{net}")
    text.add(",{roas.text(net, line.spend) else ""}")
  }

  text
}

// Anyone can name a channel, so a spreadsheet mustn't run it as a formula. This isn't left to
// csv.Writer, which marks and quotes more cells than the statement's format allows.
fn channel_cell(channel: Str) -> Text {
  var cell = printf.replace_control_chars(channel)
  if ["=", "+", "-", "@"].any(sign => cell.starts_with(sign)) { cell.insert(0, "'") }
  if cell.has(',') or cell.has('"') { "\"{cell.replace(`"`, `""`)}\"" } else { cell }
}

// Returns the channels with the highest fading-weight net first.
fn ranked(period: Period) -> List<(Text, Line)> {
  var lines = period.lines.map((channel, line) => (channel, line))
  lines.sort_by(((channel, line)) => (-line.net().fading, channel[..]))
  lines
}

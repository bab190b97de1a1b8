// Reads views, clicks, emails, orders, returns and spend from CSV.
import csv
import time
import unicode
import ./contacts { Contact, Kind, no_contact }
import ./hosts
import ./orders { Amount, Money, Order, Return }
import ./spending { Spend, When }

// A currency is as its row writes it, and is empty if the row names none.
pub type Event =
  | contacted(customer: Text, contact: Contact)
  | transacted(transaction: Transaction, currency: Text)

// An event that has an amount.
pub type Transaction =
  | ordered(customer: Text, order: Order)
  | returned(order_id: Text, refund: Return)
  | spent(spend: Spend)

// A line of an input file.
pub data Place { file: Text, line: Int }

Place is Shown {
  fn text(self) -> Text { "{@file}:{@line}" }
}

pub data BadInput { place: Place, problem: Text }

// What a file has that's allowed, but may be a mistake.
pub data Doubts {
  file: Text,
  multiline_rows: List<Int> = [],        // The line on which each starts.
  possible_referrers: List<Text> = [],   // Headings that were ignored, if there's no referrer.
  possible_currencies: List<Text> = [],  // Likewise, if there's an amount and no currency.
}

type BadRow { problem: Text }

// The columns that are read. Any others are ignored.
table Column | heading: Str {
  at         | "time"
  kind       | "type"
  customer   | "customer"
  channel    | "channel"
  referrer   | "referrer"
  order      | "order"
  amount     | "amount"
  currency   | "currency"
}

type Header { positions: Map<Column, Int>, width: Int }
type Row { header: read Header, cells: [Text] }

// Passes on each event in a file, with its line number. `file` is only used for messages.
pub fn read_each<E>(file: Str, text: Str, handle: fn(take Event, Int) fails E) -> Doubts {
  // A named reader would refuse a repeated unknown column, or an empty row of another length.
  var reader = csv.reader(text, ','), doubts = Doubts { file }
  {
    has_header = next_row(edit reader, Map(), edit doubts)
    header = parse_header(if has_header { reader.row } else { [] }) catch bad {
      fail BadInput { place: Place { file, line: reader.line }, problem: bad.problem }
    }

    if not header.positions.has(:referrer) {
      doubts.possible_referrers = headings_with("refer", reader.row)
    }

    if header.positions.has(:amount) and not header.positions.has(:currency) {
      doubts.possible_currencies = headings_with("currency", reader.row)
    }

    while next_row(edit reader, header.positions, edit doubts) {
      event = parse_row(Row { header, cells: reader.row }) catch bad {
        fail BadInput { place: Place { file, line: reader.line }, problem: bad.problem }
      }

      handle(event, reader.line)
    }
  } catch csv.ParseError(bad) {
    fail BadInput { place: Place { file, line: bad.line }, problem: "{bad.kind.message()}" }
  }

  doubts
}

// Skips empty rows, which a spreadsheet saves with their commas.
fn next_row(edit reader: csv.Reader, positions: Map<Column, Int>, edit doubts: Doubts) -> Bool {
  while reader.next() {
    if reader.row.any(has_line_break) { check_line_breaks(reader, positions, edit doubts) }
    if reader.row.any(value => not unicode.trim(value).is_empty()) { return true }
  }

  false
}

const line_breaks = ascii_set("\r\n")

fn has_line_break(value: Str) -> Bool { value.find_in(line_breaks) is not none }

// Two stray quotes make one cell of all the rows between them. In a column that isn't read, that
// can't be told from a note that runs over lines.
fn check_line_breaks(reader: csv.Reader, positions: Map<Column, Int>, edit doubts: Doubts) {
  for column, position in positions {
    if reader.row.get(position) is some(value) and has_line_break(value) {
      problem = "this row's {column.heading} has a line break. Look for a stray quote"
      fail BadInput { place: Place { file: doubts.file, line: reader.line }, problem }
    }
  }

  doubts.multiline_rows.push(reader.line)
}

fn parse_header(headings: [Text]) -> Header {
  var positions = Map<Column, Int>()
  for position, heading in headings {
    column = column_named(heading) else continue
    if positions.has(column) { fail BadRow { problem: "two columns have the same name" } }
    positions[column] = position
  }

  if not (positions.has(:at) and positions.has(:kind)) {
    fail BadRow { problem: "the first row has to name the columns, including time and type" }
  }

  Header { positions, width: headings.size }
}

// Many exports spell "referrer" as HTTP does, and ignoring that column would hide payment pages.
fn column_named(heading: Str) -> Column? {
  name = unicode.name_key(heading)
  if name == "referer" { :referrer } else { Column.all.first_where(each => each.heading == name) }
}

fn headings_with(word: Str, headings: [Text]) -> List<Text> {
  headings.filter(heading => heading.lower_ascii().contains(word))
}

fn parse_row(row: Row) -> Event {
  if row.cells.size != row.header.width {
    fail BadRow { problem: "a row has a different number of cells than the header" }
  }

  written_type = required(row, :kind)
  name = written_type.lower_ascii()
  if name == "spend" {
    return :transacted(:spent(parse_spend(row)), cell(row, :currency))
  }

  at = parse_time(required(row, :at))
  match name {
    "order" => {
      order = Order { id: required(row, :order), at, amount: parse_amount(required(row, :amount)) }

      :transacted(:ordered(required(row, :customer), order), cell(row, :currency))
    }
    "return" => {
      order_id = required(row, :order)
      refund = Return { at, amount: parse_amount(required(row, :amount)) }
      :transacted(:returned(order_id, refund), cell(row, :currency))
    }
    else => {
      kind = Kind.from_name(name) else fail BadRow {
        problem: "the type \"{written_type}\" isn't view, click, email, order, return or spend",
      }

      channel = parse_channel(required(row, :channel))
      referrer = hosts.host_of(cell(row, :referrer))
      :contacted(required(row, :customer), Contact { at, kind, channel, referrer })
    }
  }
}

fn parse_spend(row: Row) -> Spend {
  Spend {
    when: parse_date_or_time(required(row, :at)),
    channel: parse_channel(required(row, :channel)),
    amount: parse_amount(required(row, :amount)),
  }
}

// A file may leave out the columns that none of its rows need.
fn cell(row: Row, column: Column) -> Str {
  position = row.header.positions.get(column) else return ""
  unicode.trim(row.cells[position])
}

fn required(row: Row, column: Column) -> Str {
  value = cell(row, column)
  if value.is_empty() { fail BadRow { problem: "this row has no {column.heading}" } }
  value
}

// A channel with that name would share a row with the orders that no contact led to.
fn parse_channel(written: Str) -> Text {
  channel = contacts.channel_name(written)
  if channel == no_contact {
    fail BadRow { problem: "a channel can't be named {no_contact}" }
  }

  channel
}

fn parse_time(written: Str) -> Moment {
  time.parse(written) else fail BadRow {
    problem: "\"{written}\" isn't a time with a zone, such as 2026-03-01T09:30:00Z",
  }
}

fn parse_date_or_time(written: Str) -> When {
  if time.Date.parse(written) is some(date) { return :on(date) }
  at = time.parse(written) else fail BadRow {
    problem: "\"{written}\" isn't a date, such as 2026-03-01, or a time with a zone",
  }

  :at(at)
}

fn parse_amount(written: Str) -> Amount {
  money = Money.read(written)
    else fail BadRow { problem: "\"{written}\" isn't an amount in whole cents, such as 19.90" }
  Amount.of(money)
    else fail BadRow { problem: "the amount {written} is negative, and even a return's can't be" }
}

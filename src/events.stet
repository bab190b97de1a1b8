// Reads views, clicks, emails, orders and returns from CSV.
import csv
import time
import unicode
import ./contacts { Contact, Kind, no_contact }
import ./hosts
import ./orders { Amount, Money, Order, Return }

pub type Event =
  | contacted(customer: Text, contact: Contact)
  | ordered(customer: Text, order: Order)
  | returned(order_id: Text, refund: Return)

// A line of an input file.
pub data Place { file: Text, line: Int }

Place is Shown {
  fn text(self) -> Text { "{@file}:{@line}" }
}

pub data BadInput { place: Place, problem: Text }

type BadRow { problem: Text }

// Passes on each event in a file, with its line number. `file` is only used in failures.
pub fn read_each<E>(file: Str, text: Str, handle: fn(take Event, Int) fails E) {
  {
    var reader = csv.named_reader(text, ',')
    reader.rename_columns(column_name)
    if not (reader.names.has("time") and reader.names.has("type")) {
      problem = "the first row has to name the columns, including time and type"
      fail BadInput { place: Place { file, line: 1 }, problem }
    }

    while reader.next() {
      if reader.row.all(value => value.is_blank()) { continue }  // A spreadsheet saves such rows.
      event = parse_row(reader) catch bad {
        fail BadInput { place: Place { file, line: reader.line }, problem: bad.problem }
      }

      handle(event, reader.line)
    }
  } catch csv.ParseError(bad) {
    fail BadInput { place: Place { file, line: bad.line }, problem: "{bad.kind.message()}" }
  }
}

// Many exports spell "referrer" as HTTP does, and ignoring that column would hide payment pages.
fn column_name(heading: Str) -> Text {
  name = unicode.name_key(heading)
  if name == "referer" { "referrer" } else { name }
}

fn parse_row(row: csv.Reader) -> Event {
  written_type = required(row, "type")
  at = parse_time(required(row, "time"))
  match written_type.lower_ascii() {
    "order" => {
      order = Order {
        id: required(row, "order"),
        at,
        amount: parse_amount(required(row, "amount")),
      }

      :ordered(required(row, "customer"), order)
    }
    "return" => {
      :returned(required(row, "order"), Return {
        at,
        amount: parse_amount(required(row, "amount")),
      })
    }
    name => {
      kind = Kind.from_name(name) else fail BadRow {
        problem: "the type \"{written_type}\" isn't view, click, email, order or return",
      }

      channel = parse_channel(required(row, "channel"))
      referrer = hosts.host_of(cell(row, "referrer"))
      :contacted(required(row, "customer"), Contact { at, kind, channel, referrer })
    }
  }
}

// A file may leave out the columns that none of its rows need.
fn cell(row: csv.Reader, column: Str) -> Str { unicode.trim(row.get(column) else "") }

fn required(row: csv.Reader, column: Str) -> Str {
  value = cell(row, column)
  if value.is_empty() { fail BadRow { problem: "this row has no {column}" } }
  value
}

// A channel with that name would share a row with the orders that no contact led to.
fn parse_channel(written: Str) -> Text {
  channel = contacts.channel_name(written)
  if channel == no_contact {
    fail BadRow { problem: "a channel can't be named {no_contact}" }
  }

  channel
}

fn parse_time(written: Str) -> Moment {
  time.parse(written) else fail BadRow {
    problem: "\"{written}\" isn't a time with a zone, such as 2026-03-01T09:30:00Z",
  }
}

fn parse_amount(written: Str) -> Amount {
  money = Money.read(written)
    else fail BadRow { problem: "\"{written}\" isn't an amount in whole cents, such as 19.90" }
  Amount.of(money)
    else fail BadRow { problem: "the amount {written} is negative, and even a return's can't be" }
}

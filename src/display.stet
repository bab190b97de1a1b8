// How amounts and lengths of time are written for people.
import ./methods { ByMethod, Method }
import ./orders { Money }

pub fn money(amount: Money) -> Text { amount.text().with_commas() }

// For a sum that may not fit in a Money.
pub fn large_money(cents: i128) -> Text {
  require cents >= 0

  two_decimals(cents).with_commas()
}

pub fn two_decimals(hundredths: i128) -> Text {
  (sign, size) = if hundredths < 0 { ("-", -hundredths) } else { ("", hundredths) }
  "{sign}{size / 100}.{Int(size % 100).zero_pad(2)}"
}

pub fn method_titles() -> List<Text> { Method.all.map(method => Text(method.title)) }

pub fn method_cells(amounts: ByMethod) -> List<Text> {
  Method.all.map(method => money(amounts.under(method)))
}

// Writes a length of time exactly, in the form that a rules file takes, such as 1d12h.
pub fn span(length: Duration) -> Text {
  require length >= 0s

  var text = "", left = length
  for (unit, letter) in [(24h, "d"), (1h, "h"), (1m, "m")] {
    if left >= unit { text.add("{left / unit}{letter}") }
    left = left % unit
  }

  if left > 0s or text.is_empty() { text.add("{left}") }
  text
}

expect large_money(123_456_789_012_345_678_901_205) == "1,234,567,890,123,456,789,012.05"
expect [two_decimals(-5), two_decimals(0), two_decimals(123_450)] == ["-0.05", "0.00", "1234.50"]
expect [span(0s), span(36h), span(90.5s)] == ["0s", "1d12h", "1m30.5s"]

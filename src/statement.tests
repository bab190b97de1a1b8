import csv

test "a channel is marked if it could be a formula, and quoted only for a comma or a quote" {
  (channel, cell) = each(
    ("=1", "'=1"),
    ("+1", "'+1"),
    ("-1", "'-1"),
    ("@a", "'@a"),
    ("a=b; -c", "a=b; -c"),
    ("'a", "'a"),
    ("\u{feff}a", "\u{feff}a"),
    ("a,b", `"a,b"`),
    (`24" tv`, `"24"" tv"`),
    (`="a"`, `"'=""a"""`),
    ("a\u{1b}[2J", "a\u{fffd}[2J"),
  )

  expect channel_cell(channel) == cell
}

test "any name is read back as one cell, which isn't a formula" (start: u8, rest: Text) {
  [row] = csv.rows("x,{channel_cell("{Char(start)}{rest}")},y\n", ',') else panic("it's one row")
  expect row.size == 3 and row[1][0] is not '=' | '+' | '-' | '@' | '\t' | '\r'
}

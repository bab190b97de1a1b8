// Reads CSV as the command does, but from text.
import ./collector { Collector }
import ./events { BadInput }
import ./history { History }
import ./worlds

// Each text is a whole file. They're named 1.csv, 2.csv and so on.
pub fn load(files: [Text]) -> History {
  var collector = Collector()
  for index, text in files { collector.add_file("{index + 1}.csv", text) }
  collector.finish()
}

// Returns why these files are refused.
pub fn problem_in(files: [Text]) -> Text {
  _ = load(files) catch BadInput(bad) { return "{bad.place}: {bad.problem}" }
  "no problem"
}

// Makes a file of these rows, under time,type,customer,channel,referrer,order,amount.
pub fn with_header(rows: Str) -> Text { "{worlds.header}\n{rows}" }

pub fn file_of(rows: [Text]) -> Text { with_header(rows.join("\n")) }

// Each text is the rows of one file.
pub fn with_headers(texts: [Str]) -> List<Text> { texts.map(rows => with_header(rows)) }

// Runs the real command on a simulated machine.
import server/scenarios { CommandResult, run_command }
import ./inputs { with_header }
import ./main

pub data File { name: Text, text: Text }

pub fn file(name: Str, text: Str) -> File { File { name, text } }

// Puts these rows under the usual header: time,type,customer,channel,referrer,order,amount.
pub fn events_csv(rows: Str) -> File { file("events.csv", with_header(rows)) }

pub fn rules_json(text: Str) -> File { file("rules.json", text) }

// Plays the scene on a new machine, whose disk has just these files.
pub fn with_files(files: [File], scene: fn()) {
  disk = files.map(each => (each.name[..], each.text.bytes))
  scenarios.run(main.main, autostart: false, files: disk, scene)
}

// Runs a command such as "order 1" on these files, in this order. JSON is given with --rules.
pub fn road(command: Str, files: [File]) -> CommandResult {
  names =
    files.map(each => if each.name.ends_with(".json") { "--rules {each.name}" } else { each.name })
  var shown = CommandResult {}
  with_files(files, () => { shown = run_command("{command} {names.join(" ")}") })
  shown
}

// A click on search, then these clicks an hour apart on the next day, and order 1 the day after.
// Each is written as "channel,referrer".
pub fn clicks_after_search(clicks: [Str]) -> File {
  var rows = "2026-03-01T00:00:00Z,click,ann,search,,,\n"
  for hour, click in clicks {
    rows.add("2026-03-02T{hour.zero_pad(2)}:00:00Z,click,ann,{click},,\n")
  }

  events_csv(rows + "2026-03-03T00:00:00Z,order,ann,,,1,80.00\n")
}

// Returns the rows of order 1's table, without their times and padding.
pub fn earnings(files: [File]) -> List<Text> {
  shown = road("order 1", files)
  expect shown.exit_code == 0
  shown.stdout.lines()[3..].map(line => line.words().list()[2..].join(" "))
}

// Returns what `report` says of these files, having checked that the other commands say the same.
pub fn report_on(files: [File]) -> CommandResult {
  reported = road("report", files)
  for command in ["order 1", "statement"] {
    other = road(command, files)
    expect (other.exit_code, other.stderr) == (reported.exit_code, reported.stderr)
    if other.exit_code != 0 { expect other.stdout == "" }
  }

  reported
}

pub fn has_row(output: Str, words: Str) -> Bool {
  output.lines().any(line => line.words().list().join(" ") == words)
}

// One order, with a contact from each channel a day apart.
pub fn sale_rows(id: Str, amount: Str, channels: [Str]) -> Text {
  var rows = "2026-03-20T00:00:00Z,order,{id},,,{id},{amount}\n"
  for index, channel in channels {
    rows.add("2026-03-1{index}T00:00:00Z,click,{id},{channel},,,\n")
  }

  rows
}

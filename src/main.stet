// The command itself. This is the only module that reads files or prints.
import cli
import io
import system
import tzdata
import ./calendar { Calendar, Unit }
import ./collector { Collector }
import ./events { BadInput }
import ./explain { NoSuchOrder }
import ./history { History }
import ./ledger
import ./policy { Policy }
import ./report
import ./rules_file { BadRules }
import ./statement
import ./summary
import ./warnings

// Rebuilds the advertising contacts that led to each order, and shares out its revenue.
data Options {
  rules: cli.File?,  // a JSON file of time limits, payment hosts, the half-life and pass_on
  command: Command,
}

type Command =
  | report(files: Files, Report)        // show each channel's credit, and the most disputed paths
  | order(id: Text, files: Files)       // show one order's path, and what each contact earned
  | statement(files: Files, Statement)  // show spend, net credit and ROAS by month or week

data Report {
  paths: Size = 5,  // how many disputed paths to list
}

data Statement {
  by: Unit = :month,   // the length of a period
  zone: Text = "UTC",  // whose clocks the periods follow, such as Europe/Berlin
  csv: Bool,           // print CSV for a spreadsheet
}

type Files = List<cli.File> where it.size > 0

Options is cli.Cli { command as "COMMAND" }
Report is cli.Cli { paths as "--paths N" }
Statement is cli.Cli { by as "--by", zone as "--zone NAME" }

data NoSuchZone { name: Text }

fn main() -> u8 {
  options = cli.read<Options>("road") catch e { return cli.report(e) }
  output = run(options) catch e {
    return match e {
      BadInput(bad) => report_error(1, "{bad.place}: {bad.problem}")
      NoSuchOrder(missing) => report_error(1, "there's no order {missing.id} in the input")
      BadRules(bad) => report_error(2, "in the rules: {bad.problem}")
      NoSuchZone(unknown) =>
        report_error(2, "the zone \"{unknown.name}\" isn't an IANA name, such as Europe/Berlin")
      io.Error(unreadable) => report_error(2, "{unreadable}")
    }
  }

  io.with_stdout(add => add(output)) catch e {
    return report_error(3, "the output is incomplete: {e}")
  }

  0
}

// Returns all of the output, so that a run that fails prints no figures.
fn run(options: Options) -> Text {
  policy = if options.rules is some(file) {
    rules_file.parse(io.read(file.path()))
  } else {
    Policy {}
  }

  match options.command {
    :report(files, wanted) =>
      report.render(summary.summarize(load_history(files, policy), policy), policy, wanted.paths)
    :order(id, files) => explain.render(load_history(files, policy), id, policy)
    :statement(files, wanted) => run_statement(files, wanted, policy)
  }
}

fn run_statement(files: [cli.File], wanted: Statement, policy: Policy) -> Text {
  zone = tzdata.load(wanted.zone) else fail NoSuchZone { name: wanted.zone }
  calendar = Calendar { unit: wanted.by, zone }
  history = load_history(files, policy)
  warn(warnings.about_spend(history))
  figures = ledger.draw_up(history, policy, calendar)
  if wanted.csv {
    statement.render_csv(figures, calendar)
  } else {
    statement.render(figures, calendar)
  }
}

fn load_history(files: [cli.File], policy: Policy) -> History {
  var collector = Collector()
  for file in files { collector.add_file(file.text(), io.read_text(file.path())) }
  history = collector.finish()
  warn(warnings.about_events(history))
  warn(warnings.about_rules(history, policy))
  history
}

fn warn(messages: [Text]) {
  for message in messages {
    io.print_error("road: warning: {system.unquoted_line(message)}")
  }
}

fn report_error(exit_code: u8, message: Str) -> u8 {
  io.report(exit_code, "road: {system.unquoted_line(message)}")
}

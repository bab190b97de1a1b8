// These tests run the real commands with `pass_on` in the rules, on a simulated machine.
import server/scenarios { CommandResult, run_command }
import ./main

fn run(command: Str, rules: Str, rows: Str) -> CommandResult {
  events = "time,type,customer,channel,referrer,order,amount\n{rows}"
  files = [("rules.json", rules.bytes), ("events.csv", events.bytes)]
  var shown = CommandResult {}
  scenarios.run(main.main, autostart: false, files: files, () => {
    shown = run_command("{command} --rules rules.json events.csv")
  })

  shown
}

const came_back = """
  2026-03-01T12:00:00Z,click,ann,search,,,
  2026-03-08T12:00:00Z,click,ann,direct,,,
  2026-03-08T12:00:00Z,order,ann,,,1,90.00
  """

test "a name that no contact has changes nothing, and gets one warning" with scenarios {
  rules = each(
    `{"pass_on": ["dirrect"]}`,
    `{"pass_on": ["dirrect", " Dirrect "]}`,
    `{"pass_on": ["dirrect"], "channels": {"dirrect": {}}}`,
  )

  expected = """
    Order 1: 90.00 from ann at 2026-03-08T12:00:00Z

    Earned                Type   Channel  First contact  Last contact  Fading weight
    2026-03-01T12:00:00Z  click  search           90.00          0.00          30.00
    2026-03-08T12:00:00Z  click  direct            0.00         90.00          60.00

    """

  expect run("order 1", rules, came_back) == CommandResult {
    stdout: expected,
    stderr: "road: warning: the rules list the channel \"dirrect\", but no contact has it\n",
  }
}

test "a value that isn't a list of names is a mistake in the rules" with scenarios {
  shown = run("report", `{"pass_on": "direct"}`, came_back)
  expect shown.exit_code == 2 and shown.stdout == ""
  expect shown.stderr.starts_with("road: in the rules: ") and shown.stderr.contains("pass_on")
}

// These tests run the real commands with `pass_on` in the rules, on a simulated machine.
import server/scenarios { CommandResult }
import ./commands { events_csv, road, rules_json }

const direct = `{"pass_on": ["direct"]}`

const came_back = """
  2026-03-01T12:00:00Z,click,ann,search,,,
  2026-03-08T12:00:00Z,click,ann,direct,,,
  2026-03-08T12:00:00Z,order,ann,,,1,90.00
  """

test "a name that no contact has changes nothing, and gets one warning" with scenarios {
  rules = each(
    `{"pass_on": ["dirrect"]}`,
    `{"pass_on": ["dirrect", " Dirrect "]}`,
    `{"pass_on": ["dirrect"], "channels": {"dirrect": {}}}`,
  )

  expected = """
    Order 1: 90.00 from ann at 2026-03-08T12:00:00Z

    Earned                Type   Channel  First contact  Last contact  Fading weight
    2026-03-01T12:00:00Z  click  search           90.00          0.00          30.00
    2026-03-08T12:00:00Z  click  direct            0.00         90.00          60.00

    """

  expect road("order 1", [rules_json(rules), events_csv(came_back)]) == CommandResult {
    stdout: expected,
    stderr: "road: warning: the rules list the channel \"dirrect\", but no contact has it\n",
  }
}

test "a value that isn't a list of names is a mistake in the rules" with scenarios {
  shown = road("report", [rules_json(`{"pass_on": "direct"}`), events_csv(came_back)])
  expect shown.exit_code == 2 and shown.stdout == ""
  expect shown.stderr.starts_with("road: in the rules: ") and shown.stderr.contains("pass_on")
}

test "a direct visit's shares go to the click before it" with scenarios {
  expected = """
    Order 1: 90.00 from ann at 2026-03-08T12:00:00Z

    Earned                Type   Channel  First contact  Last contact  Fading weight
    2026-03-01T12:00:00Z  click  search           90.00         90.00          90.00
    2026-03-08T12:00:00Z  click  direct            0.00          0.00           0.00  passed to search

    """

  expect road("order 1", [rules_json(direct), events_csv(came_back)])
    == CommandResult { stdout: expected }
}

test "a view is skipped, and a return takes nothing from a contact that passed on" with scenarios {
  rows = """
    2026-03-01T12:00:00Z,click,bo,direct,,,
    2026-03-08T12:00:00Z,email,bo,newsletter,,,
    2026-03-15T12:00:00Z,view,bo,display,,,
    2026-03-22T12:00:00Z,click,bo,direct,,,
    2026-03-29T12:00:00Z,click,bo,direct,,,
    2026-03-29T12:00:00Z,order,bo,,,2,310.00
    2026-04-05T12:00:00Z,return,,,,2,31.00
    """

  expected = """
    Order 2: 310.00 from bo at 2026-03-29T12:00:00Z

    Earned                Type   Channel     First contact  Last contact  Fading weight
    2026-03-01T12:00:00Z  click  direct             310.00          0.00          10.00
    2026-03-08T12:00:00Z  email  newsletter           0.00        310.00         260.00
    2026-03-15T12:00:00Z  view   display              0.00          0.00          40.00
    2026-03-22T12:00:00Z  click  direct               0.00          0.00           0.00  passed to newsletter
    2026-03-29T12:00:00Z  click  direct               0.00          0.00           0.00  passed to newsletter

    Returned 31.00 at 2026-04-05T12:00:00Z

    Taken back            Type   Channel     First contact  Last contact  Fading weight
    2026-03-01T12:00:00Z  click  direct              31.00          0.00           1.00
    2026-03-08T12:00:00Z  email  newsletter           0.00         31.00          26.00
    2026-03-15T12:00:00Z  view   display              0.00          0.00           4.00
    2026-03-22T12:00:00Z  click  direct               0.00          0.00           0.00
    2026-03-29T12:00:00Z  click  direct               0.00          0.00           0.00

    """

  expect road("order 2", [rules_json(direct), events_csv(rows)])
    == CommandResult { stdout: expected }
}

test "at one instant, shares go to the contact that's listed before" with scenarios {
  rows = """
    2026-03-01T12:00:00Z,click,cy,search,,,
    2026-03-01T12:00:00Z,click,cy,direct,,,
    2026-03-01T12:00:00Z,click,cy,affiliate,,,
    2026-03-02T12:00:00Z,order,cy,,,3,100.01
    """

  expected = """
    Order 3: 100.01 from cy at 2026-03-02T12:00:00Z

    Earned                Type   Channel    First contact  Last contact  Fading weight
    2026-03-01T12:00:00Z  click  affiliate         100.01          0.00          66.68
    2026-03-01T12:00:00Z  click  direct              0.00          0.00           0.00  passed to affiliate
    2026-03-01T12:00:00Z  click  search              0.00        100.01          33.33

    """

  expect road("order 3", [rules_json(direct), events_csv(rows)])
    == CommandResult { stdout: expected }
}

test "the report has the credit after passing, and the same paths, counts and claims"
    with scenarios {
  rows = """
    2026-03-01T12:00:00Z,click,ann,search,,,
    2026-03-08T12:00:00Z,click,ann,direct,,,
    2026-03-08T12:00:00Z,order,ann,,,1,90.00
    2026-03-01T12:00:00Z,click,bo,social,,,
    2026-03-08T12:00:00Z,click,bo,Organic,,,
    2026-03-15T12:00:00Z,click,bo,search,,,
    2026-03-22T12:00:00Z,click,bo,direct,,,
    2026-03-22T12:00:00Z,order,bo,,,2,150.00
    2026-03-01T12:00:00Z,click,cy,organic,,,
    2026-03-08T12:00:00Z,click,cy,direct,,,
    2026-03-08T12:00:00Z,order,cy,,,3,30.00
    """

  expected = """
    3 orders     270.00
    Returned       0.00
    Net revenue  270.00

    Contacts on a path to an order      8
    False referrals from payment pages  0
    Beyond their time limit             0
    With no order after them            0

    Credit after returns (weight halves every 7d)
    Channel  Time limit  Would claim  First contact  Last contact  Fading weight
    search   30d              240.00          90.00        240.00         210.00
    social   30d              150.00         150.00          0.00          30.00
    direct   30d              270.00           0.00         30.00          20.00
    organic  30d              180.00          30.00          0.00          10.00
    Total                     840.00         270.00        270.00         270.00

    Paths on which the methods disagree most

    1. social > organic > search > direct
    150.00 in dispute, out of 150.00 from order 2
    Channel  First contact  Last contact  Fading weight
    social          150.00          0.00          30.00
    organic           0.00          0.00           0.00
    search            0.00        150.00         120.00
    direct            0.00          0.00           0.00

    2. organic > direct
    30.00 in dispute, out of 30.00 from order 3
    Channel  First contact  Last contact  Fading weight
    organic          30.00          0.00          10.00
    direct            0.00         30.00          20.00

    """

  rules = `{"pass_on": [" Direct ", "organic", "direct"]}`
  expect road("report", [rules_json(rules), events_csv(rows)]) == CommandResult { stdout: expected }
}

test "the statement has the credit after passing, and still lists direct" with scenarios {
  rows = """
    2026-03-01T12:00:00Z,click,ann,search,,,
    2026-03-08T12:00:00Z,click,ann,direct,,,
    2026-03-08T12:00:00Z,order,ann,,,1,90.00
    2026-04-02T12:00:00Z,return,,,,1,30.00
    2026-03-01,spend,,search,,,45.00
    """

  expected = """
    2026-03: 90.00 ordered, 0.00 returned
    Channel  Spend  First contact  ROAS  Last contact  ROAS  Fading weight  ROAS
    search   45.00          90.00  2.00         90.00  2.00          90.00  2.00
    direct    0.00           0.00     -          0.00     -           0.00     -
    Total    45.00          90.00  2.00         90.00  2.00          90.00  2.00

    2026-04: 0.00 ordered, 30.00 returned
    Channel  Spend  First contact  ROAS  Last contact  ROAS  Fading weight  ROAS
    direct    0.00           0.00     -          0.00     -           0.00     -
    search    0.00         -30.00     -        -30.00     -         -30.00     -
    Total     0.00         -30.00     -        -30.00     -         -30.00     -

    """

  expect road("statement", [rules_json(direct), events_csv(rows)])
    == CommandResult { stdout: expected }
}

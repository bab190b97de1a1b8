// These tests run the real `road statement` on a simulated machine.
import server/scenarios { CommandResult }
import ./commands { events_csv, file, road, rules_json }

const spring = """
  2026-02-23T09:00:00Z,click,ann,social,,,
  2026-03-02T09:00:00Z,email,ann,newsletter,,,
  2026-03-09T09:00:00Z,click,ann,search,,,
  2026-03-09T09:30:00Z,order,ann,,,1,1400.00
  2026-03-20T10:00:00Z,order,bo,,,2,20.00
  2026-03-25T10:00:00Z,return,,,,1,70.00
  2026-04-20T10:00:00Z,return,,,,1,350.00
  """

const spring_spend = """
  time,type,channel,amount
  2026-02-23,spend,social,50.00
  2026-03-01,spend,Search,150.00
  2026-03-31,spend,search,250.00
  2026-03-15T12:00:00Z,spend,social,80.00
  2026-04-01,spend,search,100.00
  """

test "an order is earned in its month, and each return is taken back in its own" with scenarios {
  expected = """
    2026-02: 0.00 ordered, 0.00 returned
    Channel  Spend  First contact  ROAS  Last contact  ROAS  Fading weight  ROAS
    social   50.00           0.00  0.00          0.00  0.00           0.00  0.00
    Total    50.00           0.00  0.00          0.00  0.00           0.00  0.00

    2026-03: 1,420.00 ordered, 70.00 returned
    Channel        Spend  First contact   ROAS  Last contact  ROAS  Fading weight  ROAS
    search        400.00           0.00   0.00      1,330.00  3.33         760.00  1.90
    newsletter      0.00           0.00      -          0.00     -         380.00     -
    social         80.00       1,330.00  16.63          0.00  0.00         190.00  2.38
    (no contact)    0.00          20.00      -         20.00     -          20.00     -
    Total         480.00       1,350.00   2.81      1,350.00  2.81       1,350.00  2.81

    2026-04: 0.00 ordered, 350.00 returned
    Channel      Spend  First contact   ROAS  Last contact   ROAS  Fading weight   ROAS
    social        0.00        -350.00      -          0.00      -         -50.00      -
    newsletter    0.00           0.00      -          0.00      -        -100.00      -
    search      100.00           0.00   0.00       -350.00  -3.50        -200.00  -2.00
    Total       100.00        -350.00  -3.50       -350.00  -3.50        -350.00  -3.50

    """

  expect road("statement", [events_csv(spring), file("spend.csv", spring_spend)])
    == CommandResult { stdout: expected }
}

test "months follow the zone's clocks, and a stray return has none" with scenarios {
  rows = """
    2026-02-28T22:00:00Z,click,ann,search,,,
    2026-02-28T22:59:59Z,order,ann,,,1,10.00
    2026-02-28T23:00:00Z,order,bo,,,2,20.00
    2026-03-31T21:59:59Z,order,cy,,,3,40.00
    2026-03-31T22:00:00Z,return,,,,1,10.00
    2026-03-31T22:00:00Z,spend,,search,,,4.00
    2026-06-10T10:00:00Z,return,,,,gone,5.00
    """

  expected = """
    2026-02: 10.00 ordered, 0.00 returned
    Channel  Spend  First contact  ROAS  Last contact  ROAS  Fading weight  ROAS
    search    0.00          10.00     -         10.00     -          10.00     -
    Total     0.00          10.00     -         10.00     -          10.00     -

    2026-03: 60.00 ordered, 0.00 returned
    Channel       Spend  First contact  ROAS  Last contact  ROAS  Fading weight  ROAS
    (no contact)   0.00          60.00     -         60.00     -          60.00     -
    Total          0.00          60.00     -         60.00     -          60.00     -

    2026-04: 0.00 ordered, 10.00 returned
    Channel  Spend  First contact   ROAS  Last contact   ROAS  Fading weight   ROAS
    search    4.00         -10.00  -2.50        -10.00  -2.50         -10.00  -2.50
    Total     4.00         -10.00  -2.50        -10.00  -2.50         -10.00  -2.50

    """

  expect road("statement --zone Europe/Berlin", [events_csv(rows)]) == CommandResult {
    stdout: expected,
    stderr: "road: warning: left out 1 return, worth 5.00, with no order in the input. The first is of order gone, at events.csv:8\n",
  }
}

test "weeks are named by their Monday, and every spend row counts" with scenarios {
  rows = """
    2026-12-30T12:00:00Z,view,ann,display,,,
    2027-01-03T12:00:00Z,click,ann,search,,,
    2027-01-04T04:59:59Z,order,ann,,,1,30.00
    2027-01-04,spend,,search,,,6.00
    2027-01-04,spend,,search,,,6.00
    2027-01-03,spend,,display,,,9.00
    2027-01-20T12:00:00Z,order,ann,,,2,5.00
    """

  expected = """
    2026-12-28: 30.00 ordered, 0.00 returned
    Channel  Spend  First contact  ROAS  Last contact  ROAS  Fading weight  ROAS
    search    0.00          30.00     -         30.00     -          30.00     -
    display   9.00           0.00  0.00          0.00  0.00           0.00  0.00
    Total     9.00          30.00  3.33         30.00  3.33          30.00  3.33

    2027-01-04: 0.00 ordered, 0.00 returned
    Channel  Spend  First contact  ROAS  Last contact  ROAS  Fading weight  ROAS
    search   12.00           0.00  0.00          0.00  0.00           0.00  0.00
    Total    12.00           0.00  0.00          0.00  0.00           0.00  0.00

    2027-01-18: 5.00 ordered, 0.00 returned
    Channel       Spend  First contact  ROAS  Last contact  ROAS  Fading weight  ROAS
    (no contact)   0.00           5.00     -          5.00     -           5.00     -
    Total          0.00           5.00     -          5.00     -           5.00     -

    """

  rules = rules_json(`{"channels":{"display":{"view_limit":"1d"}}}`)
  shown = road("statement --by week --zone America/New_York", [rules, events_csv(rows)])
  expect shown == CommandResult {
    stdout: expected,
    stderr: "road: warning: counted 1 spend row that repeated another's time, channel and amount\n",
  }
}

const csv_header = "period,channel,spend,first_earned,first_returned,first_net,first_roas,last_earned,last_returned,last_net,last_roas,fading_earned,fading_returned,fading_net,fading_roas\n"

test "CSV has the same rows, with what was earned and returned" with scenarios {
  expected = """
    2026-02,social,50.00,0.00,0.00,0.00,0.00,0.00,0.00,0.00,0.00,0.00,0.00,0.00,0.00
    2026-03,search,400.00,0.00,0.00,0.00,0.00,1400.00,70.00,1330.00,3.33,800.00,40.00,760.00,1.90
    2026-03,newsletter,0.00,0.00,0.00,0.00,,0.00,0.00,0.00,,400.00,20.00,380.00,
    2026-03,social,80.00,1400.00,70.00,1330.00,16.63,0.00,0.00,0.00,0.00,200.00,10.00,190.00,2.38
    2026-03,(no contact),0.00,20.00,0.00,20.00,,20.00,0.00,20.00,,20.00,0.00,20.00,
    2026-04,social,0.00,0.00,350.00,-350.00,,0.00,0.00,0.00,,0.00,50.00,-50.00,
    2026-04,newsletter,0.00,0.00,0.00,0.00,,0.00,0.00,0.00,,0.00,100.00,-100.00,
    2026-04,search,100.00,0.00,0.00,0.00,0.00,0.00,350.00,-350.00,-3.50,0.00,200.00,-200.00,-2.00

    """

  expect road("statement --csv", [events_csv(spring), file("spend.csv", spring_spend)])
    == CommandResult { stdout: "{csv_header}{expected}" }
}

test "returns are taken oldest first, each from what the others left" with scenarios {
  rows = """
    2026-03-01T00:00:00Z,click,ann,search,,,
    2026-03-01T00:00:00Z,click,ann,social,,,
    2026-03-02T00:00:00Z,order,ann,,,1,1.00
    2026-05-10T00:00:00Z,return,,,,1,0.98
    2026-04-10T00:00:00Z,return,,,,1,0.01
    2026-03-10T00:00:00Z,return,,,,1,0.01
    """

  expected = """
    2026-03,social,0.00,0.00,0.00,0.00,,1.00,0.01,0.99,,0.50,0.00,0.50,
    2026-03,search,0.00,1.00,0.01,0.99,,0.00,0.00,0.00,,0.50,0.01,0.49,
    2026-04,search,0.00,0.00,0.01,-0.01,,0.00,0.00,0.00,,0.00,0.00,0.00,
    2026-04,social,0.00,0.00,0.00,0.00,,0.00,0.01,-0.01,,0.00,0.01,-0.01,
    2026-05,search,0.00,0.00,0.98,-0.98,,0.00,0.00,0.00,,0.00,0.49,-0.49,
    2026-05,social,0.00,0.00,0.00,0.00,,0.00,0.98,-0.98,,0.00,0.49,-0.49,

    """

  expect road("statement --csv", [events_csv(rows)])
    == CommandResult { stdout: "{csv_header}{expected}" }
}

test "in CSV a formula is marked but a negative figure isn't, and no ROAS is -0.00" with scenarios {
  rows = """
    2026-01-10T09:00:00Z,click,ann,"=sum(1,2)",,,
    2026-01-10T10:00:00Z,order,ann,,,1,2.01
    2026-01-10,spend,,"=sum(1,2)",,,2.00
    2026-01-11,spend,,radio,,,1200.00
    2026-02-05T10:00:00Z,return,,,,1,0.01
    2026-02-05,spend,,"=sum(1,2)",,,2.00
    2026-03-05T10:00:00Z,return,,,,1,0.01
    2026-03-05,spend,,"=sum(1,2)",,,2.01
    """

  expected = """
    2026-01,"'=sum(1,2)",2.00,2.01,0.00,2.01,1.01,2.01,0.00,2.01,1.01,2.01,0.00,2.01,1.01
    2026-01,radio,1200.00,0.00,0.00,0.00,0.00,0.00,0.00,0.00,0.00,0.00,0.00,0.00,0.00
    2026-02,"'=sum(1,2)",2.00,0.00,0.01,-0.01,-0.01,0.00,0.01,-0.01,-0.01,0.00,0.01,-0.01,-0.01
    2026-03,"'=sum(1,2)",2.01,0.00,0.01,-0.01,0.00,0.00,0.01,-0.01,0.00,0.00,0.01,-0.01,0.00

    """

  expect road("statement --csv", [events_csv(rows)]) == CommandResult {
    stdout: "{csv_header}{expected}",
    stderr: "road: warning: the channel \"radio\" has spend, but no contact has it\n",
  }
}

test "the largest amounts have an exact ROAS" with scenarios {
  rows = """
    2026-03-01T00:00:00Z,click,ann,a,,,
    2026-03-02T00:00:00Z,order,ann,,,1,92233720368547758.06
    2026-03-03,spend,,a,,,0.01
    """

  total = road("statement", [events_csv(rows)]).stdout.lines()[3].words().list()
  expect total[..4].join(" ") == "Total 0.01 92,233,720,368,547,758.06 9,223,372,036,854,775,806.00"
}

test "with no periods, nothing is printed but CSV's header" with scenarios {
  rows = "2026-03-01T09:00:00Z,click,ann,search,,,"
  expect road("statement", [events_csv(rows)]) == CommandResult {}
  expect road("statement --csv", [events_csv(rows)]) == CommandResult { stdout: csv_header }
}

test "an unknown zone or length of period is a wrong option" with scenarios {
  name = each("Europe/Atlantis", "europe/berlin", "+01:00", "../UTC")
  expect road("statement --zone {name}", [events_csv(spring)]) == CommandResult {
    exit_code: 2,
    stderr: "road: the zone \"{name}\" isn't an IANA name, such as Europe/Berlin\n",
  }

  shown = road("statement --by day", [events_csv(spring)])
  expect shown.exit_code == 2 and shown.stdout == ""
}

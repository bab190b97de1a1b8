// A channel is one channel, however its name is written.
import random
import server/scenarios { CommandResult }
import ./commands { clicks_after_search, earnings, file, road, rules_json }
import ./inputs { load }
import ./rules_file
import ./worlds { pick }

// Some exports write İ as a letter and a separate dot, in either case.
const ways_to_write_i = ["i", "I", "İ", "I\u{307}", "i\u{307}"]

fn respell(edit rng: random.Rng, name: Str) -> Text {
  var written = ""
  for char in name.chars {
    if char == 'i' {
      written.add(pick(edit rng, ways_to_write_i))
    } else {
      written.push_char(pick(edit rng, [char, unicode.upper_char(char)]))
    }
  }

  written
}

test "contacts, spend and the rules agree on a channel, however each writes it" (seed: u64) {
  var rng = random.new(seed)
  name: Text = pick(edit rng, ["indirim", "iletişim", "çekiliş / e-posta", "ii", "été", "почта"])
  rows = """
    time,type,customer,channel,amount
    2026-03-01T00:00:00Z,click,ann,{respell(edit rng, name)},
    2026-03-01,spend,,{respell(edit rng, name)},5
    """

  found = load([rows])
  expect found.customers["ann"].contacts[0].channel == name
  expect found.spending[0].channel == name

  limits = "\"channels\": \{\"{respell(edit rng, name)}\": \{}}"
  policy = rules_file.parse("\{{limits}, \"pass_on\": [\"{respell(edit rng, name)}\"]}")
  expect policy.channel_limits.keys() == [name] and policy.pass_on.keys() == [name]
}

test "İ, I and i are the same anywhere in any name" (before: Text, after: Text) {
  rest = each("", "\u{301}", "\u{307}", "\u{323}") + after
  expect channel_name("{before}{each("İ", "I")}{rest}") == channel_name("{before}i{rest}")
}

test "a dotless ı is a letter of its own, and other letters keep their dots" {
  expect ["KIŞ", "kış", "ŻABKA"].map(name => channel_name(name)) == ["kiş", "kış", "żabka"]
}

test "a channel can't be given two time limits by spelling it in two ways" {
  expect rules_file.parse(
    `{"channels": {"indirim": {}, "İndirim": {}}}`
  ) fails rules_file.BadRules { problem: "the channel indirim is listed twice" }
}

test "a channel with a capital İ has its time limit, and passes on" with scenarios {
  clicks = clicks_after_search(["İndirim,", "DİREKT,"])
  rules = rules_json(`{"channels": {"indirim": {"limit": "12h"}}, "pass_on": ["direkt"]}`)
  expect earnings([rules, clicks]) == [
    "search 80.00 80.00 80.00",
    "indirim - - - beyond its limit of 12h",
    "direkt 0.00 0.00 0.00 passed to search",
  ]
}

test "a channel with a capital İ has its spend beside its credit" with scenarios {
  rows = """
    time,type,channel,amount
    2026-03-01,spend,indirim,10.00
    2026-03-02,spend,İNDİRİM,6.00
    2026-03-03,spend,INDIRIM,4.00
    """

  clicks = clicks_after_search(["İndirim,"])
  expected = """
    2026-03: 80.00 ordered, 0.00 returned
    Channel  Spend  First contact  ROAS  Last contact  ROAS  Fading weight  ROAS
    indirim  20.00           0.00  0.00         80.00  4.00          41.98  2.10
    search    0.00          80.00     -          0.00     -          38.02     -
    Total    20.00          80.00  4.00         80.00  4.00          80.00  4.00

    """

  expect road("statement", [clicks, file("spend.csv", rows)]) == CommandResult { stdout: expected }
}

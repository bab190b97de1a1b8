fn problem_in(source: Str) -> Text {
  _ = parse(source) catch bad { return bad.problem }
  "no problem"
}

expect parse(`{}`) == Policy {}
expect parse(`{"half_life": "1d12h"}`).half_life == 36h

test "a channel's own limits come first, and then the file's" {
  parsed = parse(
    `{"limit": "9h", "view_limit": "5h", "channels": {"Long": {"limit": "20h"}, "short": {"limit": "2h"}, "seen": {"view_limit": "7h"}}}`
  )

  expect parsed.limits_of("long") == Limits { usual: 20h, view: 5h }
  expect parsed.limits_of("short") == Limits { usual: 2h, view: 2h }
  expect parsed.limits_of("seen") == Limits { usual: 9h, view: 7h }
  expect parsed.limits_of("unlisted") == Limits { usual: 9h, view: 5h }
}

test "with no view_limit, views get their channel's limit" {
  parsed = parse(`{"channels": {"long": {"limit": "2000h"}}}`)
  expect parsed.limits_of("long") == Limits { usual: 2000h, view: 2000h }
}

test "a channel's own view_limit may be longer than its limit" {
  parsed = parse(`{"channels": {"seen": {"limit": "1h", "view_limit": "2h"}}}`)
  expect parsed.limits_of("seen") == Limits { usual: 1h, view: 2h }
}

test "payment hosts can be added to the list, and taken off it" {
  parsed = parse(`{"payment_hosts": ["Pay.Bank.example"], "not_payment_hosts": ["klarna.com"]}`)
  expect parsed.payment_hosts.has("pay.bank.example") and parsed.payment_hosts.has("paypal.com")
  expect not parsed.payment_hosts.has("klarna.com")
}

test "a mistake in the rules is refused" {
  (source, problem) = each(
    (`{"limits": "1d"}`, "limits"),
    (`{"limit": "30"}`, "must be a length of time"),
    (`{"limit": "-1d"}`, "must be a length of time"),
    (`{"half_life": "0s"}`, "half_life has to be more than zero"),
    (`{"channels": {"a": {}, "A": {}}}`, "the channel a is listed twice"),
    (`{"payment_hosts": [""]}`, "isn't a host name"),
    (`{"payment_hosts": ["*.bank.example"]}`, "isn't a host name"),
    (`{"payment_hosts": ["bank.example/pay"]}`, "isn't a host name"),
    (`{"not_payment_hosts": ["bank.example"]}`, "isn't on the list"),
  )

  expect problem_in(source).contains(problem)
}

test "the rules spell a channel or a host as the events do" {
  parsed = parse(
    `{"channels": {" ÉTÉ ": {"limit": "2h"}}, "payment_hosts": ["3d-secure.example"], "not_payment_hosts": ["Klarna.com"]}`
  )

  expect parsed.limits_of("été").usual == 2h
  expect parsed.payment_hosts.has("3d-secure.example")
    and not parsed.payment_hosts.has("klarna.com")
}

expect parse(`{"pass_on": []}`) == Policy {}
expect parse(`{"pass_on": [" Direct ", "ÉTÉ", "direct"]}`).pass_on.keys() == ["direct", "été"]

test "pass_on has to be a list of names" {
  value = each(`"direct"`, `null`, `true`, `{"direct": true}`, `["direct", 1]`, `[null]`, `[["a"]]`)
  expect problem_in("\{\"pass_on\": {value}}").contains("pass_on")
}

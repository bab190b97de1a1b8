// Whether a contact earns depends on the site that it came from, and not on how an export writes
// it.
import random
import ./inputs { load }
import ./policy { Policy }
import ./summary
import ./worlds { pick }

const payment_sites = ["paypal.com", "www.paypal.com", "checkout.stripe.com", "pay.google.com"]
const other_sites = ["blog.example", "www.google.com", "notpaypal.com", "paypal.com.blog.example"]
const starts = ["", "", "//", "https://", "HTTP://", "https://ann:secret@"]

// What follows the host may name any other site.
fn make_address(edit rng: random.Rng, start: Str, site: Str) -> Text {
  other = pick(edit rng, pick(edit rng, [payment_sites, other_sites]))
  host = if rng.below(2) == 0 { Text(site) } else { site.upper_ascii() }
  port = pick(edit rng, ["", "", ".", ":443"])
  rest = pick(edit rng, ["", "/", "/of/", "?back=https://", "/?q=a b ", "#", "/?to=ann@"])
  "{start}{host}{port}{if rest.is_empty() { "" } else { "{rest}{other}" }}"
}

fn add_label(edit rng: random.Rng, address: Str) -> Text {
  (before, after) = pick(edit rng, [
    ("", ""),
    ("", " / referral"),
    ("", "\u{a0}/\u{a0}referral"),
    ("", " (referral)"),
    ("", "|referral"),
    ("", ", referral"),
    ("referral / ", ""),
    ("referral/", ""),
    ("Referral: ", ""),
    ("referral:", ""),
    ("Referral - ", ""),
    ("Web>Referral>", ""),
    ("Referral (", ")"),
    ("[", "] referral"),
  ])

  "{before}{address}{after}"
}

fn quoted(cell: Str) -> Text { `"` + cell.replace(`"`, `""`) + `"` }

fn earns(channel: Str, referrer: Str) -> Bool {
  rows = """
    time,type,customer,channel,referrer,order,amount
    2026-03-02T00:00:00Z,click,ann,{quoted(channel)},{quoted(referrer)},,
    2026-03-03T00:00:00Z,order,ann,,,A,9.00
    """

  not summary.summarize(load([rows]), Policy {}).totals.channels.has("(no contact)")
}

test "a payment site never earns, however it's written" (seed: u64) {
  var rng = random.new(seed)
  for site in payment_sites {
    written = add_label(edit rng, make_address(edit rng, pick(edit rng, starts), site))
    expect (written, earns(written, ""), earns("referral", written)) == (written, false, false)
  }
}

test "any other site earns, whatever else its address names" (seed: u64) {
  var rng = random.new(seed)
  for site in other_sites {
    written = add_label(edit rng, make_address(edit rng, pick(edit rng, starts), site))
    expect (written, earns(written, ""), earns("referral", written)) == (written, true, true)
  }
}

// Encoders differ in the case of their escapes, and in which characters they escape.
fn encode(edit rng: random.Rng, address: Str) -> Text {
  var encoded = ""
  for char in address.chars {
    plain = "{char}"
    is_kept = rng.below(if char is 'a'..='z' | 'A'..='Z' | '.' { 8 } else { 2 }) > 0
    escape = plain.bytes.map(byte => "%{Int(byte).hex(2)}").join("")
    encoded.add(if is_kept { plain } else { pick(edit rng, [escape, escape.upper_ascii()]) })
  }

  encoded
}

test "an encoded address earns just when its site does, even with a bad escape" (seed: u64) {
  var rng = random.new(seed)
  for site in payment_sites[..] + other_sites[..] {
    start = if rng.below(8) == 0 { "android-app://" } else { pick(edit rng, starts) }
    address = encode(edit rng, make_address(edit rng, start, site))
    damage = pick(edit rng, ["", "", "%", "%2", "%zz", "%FF", "%E2%82"])
    is_unlisted_app = start == "android-app://" and not policy.known_payment_hosts.has(site)
    should_earn = other_sites.has(site) or is_unlisted_app
    for written in [address + damage, add_label(edit rng, address + damage)] {
      expect (written, earns(written, ""), earns("referral", written))
        == (written, should_earn, should_earn)
    }
  }
}

test "an escape in a user's name or password doesn't end it" {
  escape = "%{each(0..256).hex(2)}"
  for user in ["a{escape}b", "ann:a{escape}b"] {
    expect not earns("referral", "https://{user}@paypal.com/")
    expect earns("referral", "https://{user}.paypal.com@blog.example/")
  }
}

// Everything in ASCII that can be printed and can't be in a host, and a few marks from elsewhere.
const punctuation = " !\"#$%&'()*+,/:;<=>?@[\\]^`\{|}~\t\u{a0}\u{3000}（）：、«»“”—→"

// Words, none of which is a host or an address, and then the mark that comes before the address.
fn make_label(edit rng: random.Rng) -> Text {
  words = ["1.", "Ref.", ".NET", "Wait...", "#2", "#sale", "Ad#2", "Paid?", "50%", "/", "@", "参照"]
  start = List.filled_by(rng.below(4), _ => "{pick(edit rng, words)} ").join("")

  // Directly before a host, these three would start a query, a fragment and an escape.
  mark = pick(edit rng, punctuation.char_list().filter(c => c is not '?' | '#' | '%'))
  "{start}Source{mark}"
}

fn expect_plain_and_encoded(edit rng: random.Rng, plain: Str, should_earn: Bool) {
  forms = [Text(plain), plain.percent_encode(), encode(edit rng, plain)]
  expect forms.filter(written => earns(written, "") != should_earn) == []
  expect forms.filter(written => earns("referral", written) != should_earn) == []
}

test "the first host decides, whatever is written around it" (seed: u64) {
  var rng = random.new(seed)
  sites = payment_sites[..] + other_sites[..]
  for site in sites {
    label = make_label(edit rng)
    start = pick(edit rng, starts)

    // After "//", an @ would make the site a user's name.
    mark = pick(edit rng, punctuation.char_list().filter(c => c != '@' or start.is_empty()))
    later = pick(edit rng, ["", "referral", "www.paypal.com", "https://blog.example/"])
    expect_plain_and_encoded(edit rng, "{label}{start}{site}{mark}{later}", other_sites.has(site))
  }
}

test "a path, a query or a fragment has no host, even after a label" (seed: u64) {
  var rng = random.new(seed)
  for page in ["http://localhost", "http://localhost:80", "http://[::1]", "//intranet", "/cart"] {
    label = pick(edit rng, ["", "Referral: ", "1. Ref #2 (", "web|"])
    rest = pick(edit rng, ["/", "/of/", "//", "?", "?back=https://", "?q=pay by ", "#", "#/pay/"])
    site = pick(edit rng, payment_sites)
    expect_plain_and_encoded(edit rng, "{label}{page}{rest}{site}", true)
  }
}

test "a letter of any alphabet, a digit, a hyphen or an underscore makes it another host" {
  more = each("x", "é", "e\u{301}", "я", "参", "कि", "2", "٢", "-", "_")
  written = each("source={more}paypal.com", "source=paypal.com{more}")
  expect earns(written, "") and earns("referral", written)
}

test "an app is a payment page just when its whole name is on the list" (seed: u64) {
  var rng = random.new(seed)
  listed = pick(edit rng, policy.known_payment_hosts)
  for name in [listed, "com.acme.{listed}", "{listed}.acme"] {
    address = make_address(edit rng, pick(edit rng, ["android-app://", "Android-APP://"]), name)
    for written in [add_label(edit rng, address), make_label(edit rng) + address] {
      expect_plain_and_encoded(edit rng, written, name != listed)
    }
  }
}

test "a name is a site's unless it comes directly after the scheme of an app" {
  written = each(
    "com.acme.shop.app",
    "android-app: com.acme.shop.app",
    "android-app https://com.acme.shop.app",
    "https://com.acme.shop.app/?back=android-app://com.acme.shop.app",
  )

  expect not earns(written, "") and not earns("referral", written)
}

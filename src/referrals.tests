// Whether a contact earns depends on the site that it came from, and not on how an export writes
// it.
import random
import ./history { Collector }
import ./policy { Policy }
import ./summary
import ./worlds { pick }

const payment_sites = ["paypal.com", "www.paypal.com", "checkout.stripe.com", "pay.google.com"]
const other_sites = ["blog.example", "www.google.com", "notpaypal.com", "paypal.com.blog.example"]
const starts = ["", "", "//", "https://", "HTTP://", "https://ann:secret@"]

// What follows the host may name any other site.
fn make_address(edit rng: random.Rng, start: Str, site: Str) -> Text {
  other = pick(edit rng, pick(edit rng, [payment_sites, other_sites]))
  host = if rng.below(2) == 0 { Text(site) } else { site.upper_ascii() }
  port = pick(edit rng, ["", "", ".", ":443"])
  rest = pick(edit rng, ["", "/", "/of/", "?back=https://", "/?q=a b ", "#", "/?to=ann@"])
  "{start}{host}{port}{if rest.is_empty() { "" } else { "{rest}{other}" }}"
}

fn add_label(edit rng: random.Rng, address: Str) -> Text {
  (before, after) = pick(edit rng, [
    ("", ""),
    ("", " / referral"),
    ("", "\u{a0}/\u{a0}referral"),
    ("", " (referral)"),
    ("", "|referral"),
    ("", ", referral"),
    ("referral / ", ""),
    ("referral/", ""),
    ("Referral: ", ""),
    ("referral:", ""),
    ("Referral - ", ""),
    ("Web>Referral>", ""),
    ("Referral (", ")"),
    ("[", "] referral"),
  ])

  "{before}{address}{after}"
}

fn earns(channel: Str, referrer: Str) -> Bool {
  rows = """
    time,type,customer,channel,referrer,order,amount
    2026-03-02T00:00:00Z,click,ann,"{channel}","{referrer}",,
    2026-03-03T00:00:00Z,order,ann,,,A,9.00
    """

  var collector = Collector()
  collector.add_file("in.csv", rows)
  not summary.summarize(collector.finish(), Policy {}).totals.channels.has("(no contact)")
}

test "a payment site never earns, however it's written" (seed: u64) {
  var rng = random.new(seed)
  for site in payment_sites {
    written = add_label(edit rng, make_address(edit rng, pick(edit rng, starts), site))
    expect (written, earns(written, ""), earns("referral", written)) == (written, false, false)
  }
}

test "any other site earns, whatever else its address names" (seed: u64) {
  var rng = random.new(seed)
  for site in other_sites {
    written = add_label(edit rng, make_address(edit rng, pick(edit rng, starts), site))
    expect (written, earns(written, ""), earns("referral", written)) == (written, true, true)
  }
}

// Encoders differ in the case of their escapes, and in which characters they escape.
fn encode(edit rng: random.Rng, address: Str) -> Text {
  var encoded = ""
  for byte in address.bytes {
    is_kept = rng.below(if byte.is_letter() or byte == '.' { 8 } else { 2 }) > 0
    escape = "%{Int(byte).hex(2)}"
    encoded.add(
      if is_kept { "{Char(byte)}" } else { pick(edit rng, [escape, escape.upper_ascii()]) }
    )
  }

  encoded
}

test "an encoded address earns just when its site does, even with a bad escape" (seed: u64) {
  var rng = random.new(seed)
  for site in payment_sites[..] + other_sites[..] {
    start = if rng.below(8) == 0 { "android-app://" } else { pick(edit rng, starts) }
    address = encode(edit rng, make_address(edit rng, start, site))
    damage = pick(edit rng, ["", "", "%", "%2", "%zz", "%FF", "%E2%82"])
    should_earn = other_sites.has(site)
    for written in [address + damage, add_label(edit rng, address + damage)] {
      expect (written, earns(written, ""), earns("referral", written))
        == (written, should_earn, should_earn)
    }
  }
}

test "an escape in a user's name or password doesn't end it" {
  escape = "%{each(0..256).hex(2)}"
  for user in ["a{escape}b", "ann:a{escape}b"] {
    expect not earns("referral", "https://{user}@paypal.com/")
    expect earns("referral", "https://{user}.paypal.com@blog.example/")
  }
}

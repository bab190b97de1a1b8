// Whether a contact earns depends on the site that it came from, and not on how an export writes
// it.
import random
import ./history { Collector }
import ./policy { Policy }
import ./summary
import ./worlds { pick }

const payment_sites = ["paypal.com", "www.paypal.com", "checkout.stripe.com", "pay.google.com"]
const other_sites = ["blog.example", "www.google.com", "notpaypal.com", "paypal.com.blog.example"]

// What follows the host may name any other site.
fn make_address(edit rng: random.Rng, site: Str) -> Text {
  other = pick(edit rng, pick(edit rng, [payment_sites, other_sites]))
  start = pick(edit rng, ["", "", "//", "https://", "HTTP://", "https://ann:secret@"])
  host = if rng.below(2) == 0 { Text(site) } else { site.upper_ascii() }
  port = pick(edit rng, ["", "", ".", ":443"])
  rest = pick(edit rng, ["", "/", "/of/", "?back=https://", "/?q=a b ", "#", "/?to=ann@"])
  "{start}{host}{port}{if rest.is_empty() { "" } else { "{rest}{other}" }}"
}

fn add_label(edit rng: random.Rng, address: Str) -> Text {
  (before, after) = pick(edit rng, [
    ("", ""),
    ("", " / referral"),
    ("", "\u{a0}/\u{a0}referral"),
    ("", " (referral)"),
    ("", "|referral"),
    ("", ", referral"),
    ("referral / ", ""),
    ("referral/", ""),
    ("Referral: ", ""),
    ("referral:", ""),
    ("Referral - ", ""),
    ("Web>Referral>", ""),
    ("Referral (", ")"),
    ("[", "] referral"),
  ])

  "{before}{address}{after}"
}

fn earns(channel: Str, referrer: Str) -> Bool {
  rows = """
    time,type,customer,channel,referrer,order,amount
    2026-03-02T00:00:00Z,click,ann,"{channel}","{referrer}",,
    2026-03-03T00:00:00Z,order,ann,,,A,9.00
    """

  var collector = Collector()
  collector.add_file("in.csv", rows)
  not summary.summarize(collector.finish(), Policy {}).totals.channels.has("(no contact)")
}

test "a payment site never earns, however it's written" (seed: u64) {
  var rng = random.new(seed)
  for site in payment_sites {
    written = add_label(edit rng, make_address(edit rng, site))
    expect (written, earns(written, ""), earns("referral", written)) == (written, false, false)
  }
}

test "any other site earns, whatever else its address names" (seed: u64) {
  var rng = random.new(seed)
  for site in other_sites {
    written = add_label(edit rng, make_address(edit rng, site))
    expect (written, earns(written, ""), earns("referral", written)) == (written, true, true)
  }
}

// Host names, for recognizing a referral from a payment page.
import unicode

// Returns the host in a web address, in lower case. The address may be a bare host, and may have a
// label around it, as in "paypal.com / referral" or "Referral: paypal.com". It may also be
// percent-encoded, wholly or in part, as in "https:%2F%2Fpaypal.com".
//
// This doesn't use a strict URL parser, because exports are full of addresses that one would
// refuse, and a stray space in the query mustn't hide a payment page.
pub fn host_of(address: Str) -> Text {
  if not address.has('%') { return plain_host_of(address) }

  // The user's name goes first, since an escape in it doesn't end it. A bad escape may follow the
  // host directly, as when an export cuts the address short.
  plain_host_of(decode(without_user(address))).cut_text(bad_escape).0.trim_suffix(".")
}

// Turns "https://ann:secret@paypal.com" into "https://paypal.com".
fn without_user(address: Str) -> Text {
  (scheme, some(rest)) = address.cut_text("//") else return address
  (user, some(_)) = up_to(word_ends, rest).cut_last('@') else return address

  // In "https://paypal.com%2F%3Fto=ann@shop.example", the @ is in an encoded query.
  if decode(user).cut('.') is (_, some(after_dot)) and after_dot.has('?') { return address }
  "{scheme}//{rest[user.size + 1..]}"
}

const bad_escape = "\u{fffd}"  // As utf8_lossy writes the bytes that aren't UTF-8.

// percent_decode would refuse the whole address for one bad escape.
fn decode(address: Str) -> Text {
  pieces = address.bytes.split('%').list()
  var decoded = copy pieces[0]
  for piece in pieces[1..] {
    if piece.size >= 2 and piece[..2].parse_digits(16) is some(byte) {
      decoded.push(u8(byte))
      decoded.extend(piece[2..])
    } else {
      decoded.extend(bad_escape)
      decoded.extend(piece)
    }
  }

  decoded.utf8_lossy()
}

fn plain_host_of(address: Str) -> Text {
  (before_at, after_at) = authority_in(address).cut_last('@')
  with_port = after_at else before_at
  host = with_port.split(':').first_where(part => part.has('.')) else with_port.cut(':').0
  unicode.trim(host).trim_suffix(".").lower_ascii()
}

const query_starts = ascii_set("?#")
const word_ends = ascii_set("?#/\\ \t,|>()[]")

// With no scheme to mark where the address starts, it's taken to be the first word with a dot.
fn authority_in(address: Str) -> Str {
  if address.cut_text("://") is (scheme, some(after)) and up_to(word_ends, scheme) == scheme {
    return up_to(word_ends, after)
  }

  words = up_to(query_starts, address).split_in(word_ends)
  words.first_where(word => word.has('.')) else words[0]
}

fn up_to(ends: AsciiSet, text: Str) -> Str { text[..text.find_in(ends) else text.size] }

// Whether the host is the domain itself, or ends with a dot and then the domain.
pub spec fn belongs_to(host: [u8], domain: [u8]) -> Bool {
  start = host.size - domain.size
  start >= 0 and host[start..] == domain and (start == 0 or host[start - 1] == '.')
}

pub fn is_under(host: Str, domains: Set<Text>) -> Bool {
  claim result == any domain in domains { belongs_to(host, domain) }

  var rest = host
  while not domains.has(rest) {
    invariant belongs_to(host, rest)
    invariant every domain in domains {
      if belongs_to(host, domain) { domain.size <= rest.size }
    }

    (_, some(parent)) = rest.cut('.') else return false
    rest = parent
  }

  true
}

// Host names, for recognizing a referral from a payment page.
import unicode

pub data Host {
  name: Text = "",
  is_app: Bool = false,  // Whether the name came after "android-app://".
}

// Returns the host in a web address, in lower case. The address may be a bare host, and may have a
// label around it, as in "paypal.com / referral" or "Referral: paypal.com". It may also be
// percent-encoded, wholly or in part, as in "https:%2F%2Fpaypal.com".
//
// This doesn't use a strict URL parser, because exports are full of addresses that one would
// refuse, and a stray space in the query mustn't hide a payment page.
pub fn host_of(address: Str) -> Host {
  (plain, some(_)) = address.cut('%') else return plain_host_of(address)

  // Most escapes come after the host, in a long query that would be slow to decode.
  if first_host(plain[..plain.find_last('/') else 0]) is some(host) { return host }

  // The user's name is taken out first, since an escape in it doesn't end it.
  plain_host_of(decode(without_user(address)))
}

const word_ends = ascii_set("?#/\\ \t,|>()[]")

// Turns "https://ann:secret@paypal.com" into "https://paypal.com".
fn without_user(address: Str) -> Text {
  (scheme, some(rest)) = address.cut_text("//") else return address
  (user, some(_)) = up_to(word_ends, rest).cut_last('@') else return address

  // In "https://paypal.com%2F%3Fto=ann@shop.example", the @ is in an encoded query.
  if decode(user).cut('.') is (_, some(after_dot)) and after_dot.has('?') { return address }
  "{scheme}//{rest[user.size + 1..]}"
}

const bad_escape = "\u{fffd}"  // As utf8_lossy writes the bytes that aren't UTF-8.

// percent_decode would refuse the whole address for one bad escape.
fn decode(address: Str) -> Text {
  pieces = address.bytes.split('%').list()
  var decoded = copy pieces[0]
  for piece in pieces[1..] {
    if escaped_byte(piece) is some(byte) {
      decoded.push(byte)
      decoded.extend(piece[2..])
    } else {
      decoded.extend(bad_escape)
      decoded.extend(piece)
    }
  }

  decoded.utf8_lossy()
}

fn escaped_byte(after_percent: [u8]) -> u8? {
  digits = try after_percent.slice(0, 2)
  u8(try digits.parse_digits(16))
}

fn plain_host_of(address: Str) -> Host {
  first_host(address) else Host { name: normalized(first_name(address)) }
}

fn first_host(address: Str) -> Host? {
  if not address.has('.') { return none }
  text = without_user(address)
  (before, name, after) = try split_at_host(text)
  if before.is_empty() {
    return Host { name: normalized(host_after_user(after) else name) }
  }

  if not is_label(before) { return none }
  Host { name: normalized(name), is_app: before.lower_ascii().ends_with("android-app://") }
}

fn normalized(host: Str) -> Text { host.trim_chars(".").lower_ascii() }

// Finds the first run of a name's characters that has a dot inside it. Returns what comes before
// it, the run, and what comes after.
fn split_at_host(text: Str) -> (Str, Str, Str)? {
  var start = 0
  for (at, char) in unicode.char_indices(text) {
    if is_name_char(char) or (at > start and is_accent(char)) { continue }

    // An escape that's still here was encoded twice, and doesn't stand for its character.
    if char == '%' and escaped_byte(text[at + 1..]) is not none { continue }

    if has_inner_dot(text[start..at]) { return (text[..start], text[start..at], text[at..]) }
    start = at + char.utf8_size()
  }

  if has_inner_dot(text[start..]) { (text[..start], text[start..], "") } else { none }
}

fn is_name_char(char: Char) -> Bool {
  if Int(char) < 128 {
    return char is 'a'..='z' | 'A'..='Z' | '0'..='9' | '-' | '_' | '.'
  }

  unicode.is_letter(char) or unicode.is_digit(char)
}

// Some alphabets write part of a letter as a separate character.
fn is_accent(char: Char) -> Bool { unicode.category(char) is :nonspacing_mark | :spacing_mark }

fn has_inner_dot(run: Str) -> Bool { run.trim_chars(".").has('.') }

// In "ann.lee@paypal.com", what looks like the first host is the start of a user's name.
fn host_after_user(rest: Str) -> Str? {
  (between, host, _) = try split_at_host(rest)
  user = try between.strip_suffix("@")
  if user.chars.all(char => is_name_char(char) or char is ':' | '+') { host } else { none }
}

// Whether what comes before a host is only a label, or a scheme. If not, the host is in the path,
// query or fragment of some other address.
fn is_label(before: Str) -> Bool {
  // Most have nothing that could start one of those, and needn't be split into words.
  if before.trim_suffix("://").find_in(host_ends) is none { return true }

  words = unicode.split_where(before, char => char.is_space() or char == '|')
  for index, written in words {
    word = unicode.split_prefix_where(written, char => char is '(' | '[' | '"' | '\'' | '.').1
    if hides_later_words(word) { return false }
    if index < words.size - 1 { continue }

    // The host is in this word.
    is_first = index == 0
    if is_path(word, is_first) or word.has('?') or has_fragment(word, is_first) { return false }
  }

  true
}

const host_ends = ascii_set("/\\?#")
const query_starts = ascii_set("?#")

// A query may have spaces in it, and so may the path of an address with a scheme.
fn hides_later_words(word: Str) -> Bool {
  (word.cut_text("://") is (_, some(address)) and address.find_in(host_ends) is not none)
    or (word.starts_with("/") and word.find_in(query_starts) is not none)
    or (word.cut('?') is (_, some(query)) and query.has('='))
}

// It takes a further slash to make a path of "//paypal.com", or of "referral /paypal.com".
fn is_path(word: Str, is_first: Bool) -> Bool {
  (slashes, rest) = unicode.split_prefix_where(word, char => char == '/')
  (is_first and slashes == "/") or (slashes != "" and rest.cut_text("://").0.has('/'))
}

// There's none in "referral#2", or in "referral #paypal.com".
fn has_fragment(word: Str, is_first: Bool) -> Bool {
  (page, some(rest)) = word.cut('#') else return false
  (is_first or page != "") and rest.get(0) is not some('0'..='9')
}

// Stands in for the host where none has a dot, as in "http://localhost/" or "google / cpc".
fn first_name(address: Str) -> Str {
  (scheme, after_scheme) = address.cut_text("://")
  rest = if up_to(word_ends, scheme) == scheme { after_scheme else address } else { address }
  (before_at, after_at) = up_to(word_ends, rest).cut_last('@')
  unicode.trim((after_at else before_at).cut(':').0)
}

fn up_to(ends: AsciiSet, text: Str) -> Str { text[..text.find_in(ends) else text.size] }

// An app's name runs backwards, so com.acme.shop.app has nothing to do with shop.app.
pub spec fn Host.matches(self, entry: Text) -> Bool {
  if @is_app { @name == entry } else { belongs_to(@name, entry) }
}

pub fn Host.is_listed(self, list: Set<Text>) -> Bool {
  claim result == any entry in list { @matches(entry) }

  if @is_app { list.has(@name) } else { is_under(@name, list) }
}

// Whether the host is the domain itself, or ends with a dot and then the domain.
pub spec fn belongs_to(host: [u8], domain: [u8]) -> Bool {
  start = host.size - domain.size
  start >= 0 and host[start..] == domain and (start == 0 or host[start - 1] == '.')
}

fn is_under(host: Str, domains: Set<Text>) -> Bool {
  claim result == any domain in domains { belongs_to(host, domain) }

  var rest = host
  while not domains.has(rest) {
    invariant belongs_to(host, rest)
    invariant every domain in domains {
      if belongs_to(host, domain) { domain.size <= rest.size }
    }

    (_, some(parent)) = rest.cut('.') else return false
    rest = parent
  }

  true
}

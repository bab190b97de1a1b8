// Finds the host that a contact came from, and whether it's on a list of payment hosts. README.md
// gives the rule under "Payment pages", and these are its steps:
//
// 1. Decode the address once (`host_of`).
// 2. Take out a user's name (`without_user`).
// 3. Find the first name that has a dot inside it (`split_at_dotted_name`).
// 4. Don't count it if it's in a path, a query or a fragment (`is_label`).
// 5. If that leaves no host, take the name that the address starts with (`dotless_host`).
// 6. Look for a site or its parent domains on the list, or an app's whole name (`Host.is_listed`).
import unicode
import ./escapes { decode, escaped_byte }

pub data Host {
  name: Text = "",
  is_app: Bool = false,  // Whether the name came after "android-app://".
}

// Returns the host in a web address, in lower case. The address may be a bare host, and may have a
// label around it, as in "paypal.com / referral" or "Referral: paypal.com". It may also be
// percent-encoded, wholly or in part, as in "https:%2F%2Fpaypal.com".
//
// This doesn't use a strict URL parser, because exports are full of addresses that one would
// refuse, and a stray space in the query mustn't hide a payment page.
pub fn host_of(address: Str) -> Host {
  (plain, some(_)) = address.cut('%') else return host_of_decoded(address)

  // Most escapes come after the host, in a long query that would be slow to decode.
  if dotted_host(plain[..plain.find_last('/') else 0]) is some(host) { return host }

  // A login is taken out before decoding, since an escape in it doesn't end it.
  host_of_decoded(decode(without_login(address) else address))
}

fn host_of_decoded(address: Str) -> Host { dotted_host(address) else dotless_host(address) }

// Returns the first name with a dot inside it, unless that's in a path, a query or a fragment.
fn dotted_host(address: Str) -> Host? {
  if not address.has('.') { return none }
  shortened = without_user(address)
  (before, name, _) = try split_at_dotted_name(shortened else address)
  if not is_label(before) { return none }
  is_app = before.last_bytes(app_scheme.size).equals_no_case_ascii(app_scheme)
  Host { name: normalized(name), is_app }
}

const app_scheme = "android-app://"

fn normalized(host: Str) -> Text { host.trim_chars(".").lower_ascii() }

// Takes out a user's name, since one with a dot would be mistaken for the host. Returns none if
// there's nothing to take out, which saves copying most addresses.
fn without_user(address: Str) -> Text? {
  (before_at, some(after_at)) = address.cut('@') else return none
  if is_email_address(before_at, after_at) { after_at } else { without_login(address) }
}

// In "ann.lee@paypal.com", what looks like the first host is the start of a user's name. This
// doesn't apply after a label, so the host in "Email: ann.lee@paypal.com" is ann.lee.
fn is_email_address(user: Str, domain: Str) -> Bool {
  if user.has('/') { return false }  // Most are ruled out here, without a search.
  rest = if split_at_dotted_name(user) is some(("", _, after)) { after } else { user }
  rest.chars.all(char => is_name_char(char) or char is ':' | '+')
    and split_at_dotted_name(rest) is none
    and split_at_dotted_name(domain) is some(("", _, _))
}

// A login is a user's name and any password after "//", as in "https://ann:secret@paypal.com".
fn without_login(address: Str) -> Text? {
  (before, some(rest)) = address.cut_text("//") else return none
  login = try authority_of(rest).login

  // In "https://paypal.com%2F%3Fto=ann@shop.example", the @ is in an encoded query.
  if login.has('%') and decode(login).cut('.') is (_, some(after_dot)) and after_dot.has('?') {
    return none
  }

  address[..before.size + 2] + rest[login.size + 1..]
}

// Finds the first run of a name's characters that has a dot inside it. Returns what comes before
// it, the run, and what comes after.
fn split_at_dotted_name(text: Str) -> (Str, Str, Str)? {
  if not text.has('.') { return none }
  var start = 0
  for (at, char) in unicode.char_indices(text) {
    if is_name_char(char) or (at > start and is_accent(char)) { continue }

    // An escape that's still here was encoded twice, and doesn't stand for its character.
    if char == '%' and escaped_byte(text[at + 1..]) is not none { continue }

    if has_inner_dot(text[start..at]) { return (text[..start], text[start..at], text[at..]) }
    start = at + char.utf8_size()
  }

  if has_inner_dot(text[start..]) { (text[..start], text[start..], "") } else { none }
}

fn is_name_char(char: Char) -> Bool {
  if Int(char) < 128 {
    return char is 'a'..='z' | 'A'..='Z' | '0'..='9' | '-' | '_' | '.'
  }

  unicode.is_letter(char) or unicode.is_digit(char)
}

// Some alphabets write part of a letter as a separate character.
fn is_accent(char: Char) -> Bool {
  Int(char) >= 128 and unicode.category(char) is :nonspacing_mark | :spacing_mark
}

fn has_inner_dot(run: Str) -> Bool { run.trim_chars(".").has('.') }

// Whether what comes before a host is only a label, or a scheme. If not, the host is in the path,
// query or fragment of some other address.
fn is_label(before: Str) -> Bool {
  // Most have nothing that could start one of those, and needn't be split into words.
  if before.trim_suffix("://").find_in(tail_starts) is none { return true }

  words = unicode.split_where(before, char => char.is_space() or char == '|')
  for index, written in words {
    word = unicode.split_prefix_where(written, char => char is '(' | '[' | '"' | '\'' | '.').1
    if hides_later_words(word) { return false }
    if index < words.size - 1 { continue }

    // The host is in this word.
    is_first = index == 0
    if is_path(word, is_first) or word.has('?') or has_fragment(word, is_first) { return false }
  }

  true
}

// An address's tail is its path, query and fragment.
const tail_starts = ascii_set("/\\?#")
const query_or_fragment_starts = ascii_set("?#")

// A query may have spaces in it, and so may the path of an address with a scheme.
fn hides_later_words(word: Str) -> Bool {
  (word.cut_text("://") is (_, some(address)) and address.find_in(tail_starts) is not none)
    or (word.starts_with("/") and word.find_in(query_or_fragment_starts) is not none)
    or (word.cut('?') is (_, some(query)) and query.has('='))
}

// It takes a further slash to make a path of "//paypal.com", or of "referral /paypal.com".
fn is_path(word: Str, is_first: Bool) -> Bool {
  (slashes, rest) = unicode.split_prefix_where(word, char => char == '/')
  (is_first and slashes == "/") or (slashes != "" and rest.cut_text("://").0.has('/'))
}

// There's none in "referral#2", or in "referral #paypal.com".
fn has_fragment(word: Str, is_first: Bool) -> Bool {
  (page, some(rest)) = word.cut('#') else return false
  (is_first or page != "") and rest.get(0) is not some('0'..='9')
}

// A name such as "localhost" is kept for two reasons. It tells one referrer from another, so that
// two contacts aren't taken for a repeat, and a shop may list it as a payment host.
fn dotless_host(address: Str) -> Host {
  (scheme, after_scheme) = address.cut_text("://")
  rest = if after_scheme is some(after) and scheme.find_in(authority_ends) is none {
    after
  } else {
    address
  }

  Host { name: normalized(unicode.trim(authority_of(rest).host)) }
}

// The part of an address between its scheme and its tail, such as "ann:secret@localhost:8080".
data Authority { login: Str?, host: Str }

// Reads the one that this text starts with.
fn authority_of(text: Str) -> Authority {
  (first, after_at) = text[..text.find_in(authority_ends) else text.size].cut_last('@')
  (host, _port) = (after_at else first).cut(':')
  Authority { login: if after_at is none { none } else { first }, host }
}

// These start an address's tail, or set the address apart from its label.
const authority_ends = ascii_set("?#/\\ \t,|>()[]")

// An app's name runs backwards, so com.acme.shop.app has nothing to do with shop.app.
pub spec fn Host.matches(self, entry: Text) -> Bool {
  if @is_app { @name == entry } else { belongs_to(@name, entry) }
}

pub fn Host.is_listed(self, list: Set<Text>) -> Bool {
  claim result == any entry in list { @matches(entry) }

  if @is_app { list.has(@name) } else { is_under(@name, list) }
}

// Whether the host is the domain itself, or ends with a dot and then the domain.
pub spec fn belongs_to(host: [u8], domain: [u8]) -> Bool {
  start = host.size - domain.size
  start >= 0 and host[start..] == domain and (start == 0 or host[start - 1] == '.')
}

fn is_under(host: Str, domains: Set<Text>) -> Bool {
  claim result == any domain in domains { belongs_to(host, domain) }

  var rest = host
  while not domains.has(rest) {
    invariant belongs_to(host, rest)
    invariant every domain in domains {
      if belongs_to(host, domain) { domain.size <= rest.size }
    }

    (_, some(parent)) = rest.cut('.') else return false
    rest = parent
  }

  true
}

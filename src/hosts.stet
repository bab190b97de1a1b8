// Host names, for recognizing a referral from a payment page.

// Returns the host in a web address, in lower case. The address may be a bare host.
//
// This doesn't use a strict URL parser, because exports are full of addresses that one would
// refuse, and a stray space in the query mustn't hide a payment page.
pub fn host_of(address: Str) -> Text {
  var rest = address.trim_prefix("//")
  if rest.cut_text("://") is (scheme, some(after)) and authority_of(scheme) == scheme {
    rest = after
  }

  (before_at, after_at) = authority_of(rest).cut_last('@')
  (host, _port) = (after_at else before_at).cut(':')
  host.trim_suffix(".").lower_ascii()
}

const authority_ends = ascii_set("/\\?#")

fn authority_of(address: Str) -> Str {
  address[..address.find_in(authority_ends) else address.size]
}

// Returns whether the host is one of the domains, or a subdomain of one.
pub fn is_under(host: Str, domains: Set<Text>) -> Bool {
  var rest = host
  while not domains.has(rest) {
    (_, some(parent)) = rest.cut('.') else return false
    rest = parent
  }

  true
}

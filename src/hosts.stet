// Host names, for recognizing a referral from a payment page.

// Returns the host in a web address, in lower case. The address may be a bare host.
//
// This doesn't use a strict URL parser, because exports are full of addresses that one would
// refuse, and a stray space in the query mustn't hide a payment page.
pub fn host_of(address: Str) -> Text {
  var rest = address.trim_prefix("//")
  if rest.cut_text("://") is (scheme, some(after)) and authority_of(scheme) == scheme {
    rest = after
  }

  (before_at, after_at) = authority_of(rest).cut_last('@')
  (host, _port) = (after_at else before_at).cut(':')
  host.trim_suffix(".").lower_ascii()
}

const authority_ends = ascii_set("/\\?#")

fn authority_of(address: Str) -> Str {
  address[..address.find_in(authority_ends) else address.size]
}

// Whether the host is the domain itself, or ends with a dot and then the domain.
pub spec fn belongs_to(host: [u8], domain: [u8]) -> Bool {
  start = host.size - domain.size
  start >= 0 and host[start..] == domain and (start == 0 or host[start - 1] == '.')
}

pub fn is_under(host: Str, domains: Set<Text>) -> Bool {
  claim result == any domain in domains { belongs_to(host, domain) }

  var rest = host
  while not domains.has(rest) {
    invariant belongs_to(host, rest)
    invariant every domain in domains {
      if belongs_to(host, domain) { domain.size <= rest.size }
    }

    (_, some(parent)) = rest.cut('.') else return false
    rest = parent
  }

  true
}

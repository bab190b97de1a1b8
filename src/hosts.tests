test "a host is found however its address is spelled" {
  address = each(
    "paypal.com",
    "PayPal.COM.",
    "paypal.com:443/checkout",
    "//paypal.com",
    "https://paypal.com",
    "HTTPS://ann:secret@paypal.com:8443/pay?note=thank you#top",
    "https://paypal.com?back=ann@shop.example",
    "https://paypal.com#done",
    `https://paypal.com\pay`,
    "https://ann@shop.example@paypal.com/",
    "paypal.com/pay?back=https://shop.example/",
  )

  expect host_of(address).name == "paypal.com"
}

expect host_of("").name == ""
expect host_of("https://paypal.com@blog.example/").name == "blog.example"
expect host_of("blog.example/?from=https://paypal.com").name == "blog.example"

test "any text has a host, which is part of it once it's decoded" (text: Text) {
  address = each("", "https%3A%2F%2F") + text
  expect decode(address).lower_ascii().contains(host_of(address).name)
}

// An address is decoded only once.
expect host_of("https%253A%252F%252Fwww.paypal.com%252F").name == "https%3a%2f%2fwww.paypal.com%2f"
expect host_of("https%3A%2F%2Fpaypal%252Ecom%2F").name == "paypal%2ecom"
expect host_of("https%3A%2F%2Fpaypal.com%252F.blog.example").name == "paypal.com%2f.blog.example"

// An escape in a user's name or in a query doesn't change the host.
expect host_of("https://paypal.com%2F%3Fto=ann@shop.example").name == "paypal.com"
expect host_of("https://a%2Fb@paypal.com/?back=https%3A%2F%2Fshop.example").name == "paypal.com"
expect host_of("https://blog.example%2Fb@paypal.com/").name == "paypal.com"
expect host_of("https://a%3A%2F%2Fb@paypal.com/").name == "paypal.com"
expect host_of("blog.example/?from=https%3A%2F%2Fpaypal.com").name == "blog.example"

// A bad escape before the host doesn't hide it.
expect host_of("https%3A%2F%2Fann%zz%40paypal.com").name == "paypal.com"

test "a domain covers its subdomains, and not names that only look like it" {
  domains = Set.of<Text>(["paypal.com", "pay.google.com"])
  for host in ["paypal.com", "www.paypal.com", "a.b.paypal.com", "pay.google.com"] {
    expect is_under(host, domains)
  }

  for host in ["", "com", "notpaypal.com", "paypal.com.blog.example", "www.google.com"] {
    expect not is_under(host, domains)
  }
}

// With no dot in the host, neither the path nor the query is mistaken for it.
expect host_of("http://localhost/paypal.com").name == "localhost"
expect host_of("/cart?back=www.paypal.com").name == ""
expect host_of("/paypal.com").name == ""
expect host_of("#paypal.com").name == ""
expect host_of("cart#paypal.com").name == "cart"
expect host_of("search?q=pay by paypal.com").name == "search"
expect host_of("http://localhost/my%20paypal.com").name == "localhost"

test "a label may resemble the start of an address" {
  label = each("referral /", "referral #", "#2:", "(direct)/", "http://localhost ", "➡\u{fe0f}")
  expect host_of(label + each("paypal.com", "https://paypal.com")).name == "paypal.com"
}

test "a user's name may have a dot, after a scheme or with no label" {
  user = each("Ref: https://ann.lee", "https%3A%2F%2Fann.lee", "ann.lee", "ann.lee:secret")
  expect host_of("{user}@paypal.com").name == "paypal.com"
}

expect host_of("Email: ann.lee@paypal.com").name == "ann.lee"
expect host_of("paypal.com@referral").name == "paypal.com"
expect host_of("paypal.com;ann@blog.example").name == "paypal.com"

test "a name with no dot is found without its user, its port or its label" {
  address =
    "{each("", "http://")}{each("", "ann@", "ann:a@b@")}LocalHost{each("", ":80/a", " / cpc")}"
  expect host_of(address).name == "localhost"
}

test "decoding all of an address would give the same host" (picks: List<u8>) {
  pieces = ["a.b", "c", ".", "/", "//", "http://", "@", ":", "?", "#", "=", " ", "%2F", "%40", "%"]
  address = picks.map(pick => pieces[Int(pick) % pieces.size]).join("")
  expect host_of(address) == host_of_decoded(decode(without_login(address) else address))
}

expect host_of("=.http://%2F").name == ""

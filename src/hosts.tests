test "a host is found however its address is spelled" {
  address = each(
    "paypal.com",
    "PayPal.COM.",
    "paypal.com:443/checkout",
    "//paypal.com",
    "https://paypal.com",
    "HTTPS://ann:secret@paypal.com:8443/pay?note=thank you#top",
    "https://paypal.com?back=ann@shop.example",
    "https://paypal.com#done",
    `https://paypal.com\pay`,
    "https://ann@shop.example@paypal.com/",
    "paypal.com/pay?back=https://shop.example/",
  )

  expect host_of(address) == "paypal.com"
}

expect host_of("") == ""
expect host_of("https://paypal.com@blog.example/") == "blog.example"
expect host_of("blog.example/?from=https://paypal.com") == "blog.example"

test "any text has a host, which is part of it" (address: Text) {
  expect address.lower_ascii().contains(host_of(address))
}

test "a domain covers its subdomains, and not names that only look like it" {
  domains = Set.of<Text>(["paypal.com", "pay.google.com"])
  for host in ["paypal.com", "www.paypal.com", "a.b.paypal.com", "pay.google.com"] {
    expect is_under(host, domains)
  }

  for host in ["", "com", "notpaypal.com", "paypal.com.blog.example", "www.google.com"] {
    expect not is_under(host, domains)
  }
}

// With no dot in the host, neither the path nor the query is mistaken for it.
expect host_of("http://localhost/paypal.com") == "localhost"
expect host_of("/cart?back=www.paypal.com") == ""

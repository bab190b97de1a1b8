// The retailer's choices about which contacts may earn credit.
import ./contacts { Contact }
import ./hosts

// How long before an order a channel's contacts still count. Views often get less time.
pub data Limits { usual: Duration, view: Duration }

// The time in which a contact loses half of its weight.
pub type HalfLife = Duration where it > 0s

pub const standard_limit = 30 * 24h
pub const standard_half_life = 7 * 24h

// Only the payment hosts of large sites are listed, since the rest of such a site sends real
// buyers.
pub const known_payment_hosts: List<Text> = [
  "adyen.com",
  "affirm.com",
  "afterpay.com",
  "braintreegateway.com",
  "cardinalcommerce.com",
  "checkout.shopify.com",
  "com.paypal.android.p2pmobile",  // PayPal's app, which refers as android-app://…
  "klarna.com",
  "mollie.com",
  "pay.amazon.com",
  "pay.google.com",
  "pay.shopify.com",
  "payments.amazon.co.uk",
  "payments.amazon.com",
  "payments.amazon.de",
  "paypal.ca",
  "paypal.co.uk",
  "paypal.com",
  "paypal.com.au",
  "paypal.de",
  "paypal.es",
  "paypal.fr",
  "paypal.it",
  "paypal.nl",
  "shop.app",
  "stripe.com",
  "worldpay.com",
]

pub data Policy {
  channel_limits: Map<Text, Limits> = Map(),
  default_limits: Limits = Limits { usual: standard_limit, view: standard_limit },
  half_life: HalfLife = standard_half_life,
  payment_hosts: Set<Text> = Set.of(known_payment_hosts),
  pass_on: Set<Text> = Set(),  // The channels whose contacts pass their shares to an earlier one.
}

// Every channel that the rules name, once each.
pub fn Policy.named_channels(self) -> List<Text> {
  Set.of(@channel_limits.keys() + @pass_on.keys()).keys()
}

pub fn Policy.limits_of(self, channel: Str) -> Limits {
  @channel_limits.get(channel) else @default_limits
}

pub fn Policy.limit_for(self, contact: Contact) -> Duration {
  spec set = @channel_limits.get(contact.channel) else @default_limits
  claim result == if contact.kind == :view { set.view } else { set.usual }

  limits = @limits_of(contact.channel)
  match contact.kind {
    :view => limits.view
    :email | :click => limits.usual
  }
}

// Analytics tools often name a referral's channel after its address, so the channel is tried too.
pub fn Policy.is_payment_referral(self, contact: Contact) -> Bool {
  claim result == any entry in @payment_hosts {
    contact.referrer.matches(entry) or hosts.host_of(contact.channel).matches(entry)
  }

  contact.referrer.is_listed(@payment_hosts)
    or hosts.host_of(contact.channel).is_listed(@payment_hosts)
}

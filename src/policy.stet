// The retailer's choices about which contacts may earn credit.
import ./contacts { Contact }

// How long before an order a channel's contacts still count. Views often get less time.
pub data Limits { usual: Duration, view: Duration }

pub const standard_limit = 30 * 24h

pub data Policy {
  channel_limits: Map<Text, Limits> = Map(),
  default_limits: Limits = Limits { usual: standard_limit, view: standard_limit },
}

pub fn Policy.limits_of(self, channel: Str) -> Limits {
  @channel_limits.get(channel) else @default_limits
}

pub fn Policy.limit_for(self, contact: Contact) -> Duration {
  limits = @limits_of(contact.channel)
  match contact.kind {
    :view => limits.view
    :email | :click => limits.usual
  }
}

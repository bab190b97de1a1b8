// Reads a Policy from the retailer's JSON file.
import json { Json }
import time
import ./contacts
import ./display
import ./hosts
import ./policy { HalfLife, Limits, Policy }

data Span { length: Duration } where length >= 0s

Span is Shown {
  fn text(self) -> Text { display.span(@length) }
}

Span is FromText {
  misfit = "must be a length of time, such as 30d or 12h"

  fn read(text: Str) -> Span? {
    length = try time.parse_duration(text)
    if length >= 0s { Span { length } } else { none }
  }
}

data ChannelRules is Json { limit: Span?, view_limit: Span? }

data Rules is Json {
  limit: Span?,
  view_limit: Span?,
  channels: Map<Text, ChannelRules> = Map(),
  half_life: Span?,
  payment_hosts: List<Text> = [],
  not_payment_hosts: List<Text> = [],
  pass_on: List<Text> = [],
}

pub data BadRules { problem: Text }

pub fn parse(source: [u8]) -> Policy {
  // It's strict, since a misspelled name would otherwise leave a default in force.
  rules = json.decode_strict<Rules>(source) catch e { fail BadRules { problem: "{e}" } }
  half_life = HalfLife.of(rules.half_life?.length else policy.standard_half_life)
    else fail BadRules { problem: "half_life has to be more than zero" }

  Policy {
    channel_limits: channel_limits(rules),
    default_limits: limits_of(ChannelRules { limit: none, view_limit: none }, rules),
    half_life,
    payment_hosts: payment_hosts(rules),
    pass_on: Set.of(rules.pass_on.map(written => contacts.channel_name(written))),
  }
}

fn channel_limits(rules: Rules) -> Map<Text, Limits> {
  var limits = Map<Text, Limits>()
  for written, own in rules.channels {
    name = contacts.channel_name(written)
    if limits.has(name) {
      fail BadRules { problem: "the channel {name} is listed twice" }
    }

    limits[name] = limits_of(own, rules)
  }

  limits
}

// A channel with no view_limit of its own gives a view no longer than it gives a click.
fn limits_of(own: ChannelRules, rules: Rules) -> Limits {
  usual = own.limit?.length else rules.limit?.length else policy.standard_limit
  Limits {
    usual,
    view: own.view_limit?.length else min(usual, rules.view_limit?.length else usual),
  }
}

fn payment_hosts(rules: Rules) -> Set<Text> {
  var all = Set.of(policy.known_payment_hosts)
  for written in rules.payment_hosts { _ = all.add(parse_host(written)) }
  for written in rules.not_payment_hosts {
    if not all.swap_remove(parse_host(written)) {
      fail BadRules { problem: "not_payment_hosts has {written}, which isn't on the list" }
    }
  }

  all
}

// An address with a path is refused, since dropping the path would shut out the whole site.
fn parse_host(written: Str) -> Text {
  host = hosts.host_of(written).name
  is_plain = host.split('.').all(label => not label.is_empty() and label.bytes.all(is_host_byte))
  if not is_plain or host != written.lower_ascii() {
    fail BadRules { problem: "\"{written}\" isn't a host name, such as pay.example.com" }
  }

  host
}

fn is_host_byte(byte: u8) -> Bool { byte is 'a'..='z' | '0'..='9' | '-' | '_' }

// Words every warning. None of them changes a figure or the exit code.
import ./display
import ./events { Doubts, Place }
import ./history { History }
import ./orders { Money }
import ./policy { Policy }
import ./return_matching { ReturnRow }
import ./spending { Spend }

// Says which rows were left out, and what may have been misread.
pub fn about_events(history: History) -> List<Text> {
  repeated_rows(history.repeated_rows)
    + stray_returns(history.stray_returns)
    + line_breaks(history.doubts)
    + history.doubts.flat_map(ignored_headings)
}

// Says which channels in the rules may be misspelled.
pub fn about_rules(history: History, policy: Policy) -> List<Text> {
  history.unused(policy.named_channels())
    .map(channel => "the rules list the channel \"{channel}\", but no contact has it")
}

// Says which spend may be a mistake. All of it is counted.
pub fn about_spend(history: History) -> List<Text> {
  repeated_spend(history.spending) + spend_without_contacts(history)
}

fn repeated_rows(count: Int) -> List<Text> {
  if count == 0 { return [] }
  ["left out {count.with_noun("row", "rows")} that repeated a contact or an order"]
}

fn stray_returns(rows: [ReturnRow]) -> List<Text> {
  first = rows.first() else return []
  returns = rows.size.with_noun("return", "returns")
  worth = display.money(rows.sum(row => Money(row.refund.amount)))
  example = "The first is of order {first.order_id}, at {first.place}"
  ["left out {returns}, worth {worth}, with no order in the input. {example}"]
}

fn line_breaks(doubts: [Doubts]) -> List<Text> {
  first = doubts.first_where(each => not each.multiline_rows.is_empty()) else return []
  rows = doubts.sum(each => each.multiline_rows.size).with_noun("row", "rows")
  danger = "where a stray quote could hide other rows"
  place = Place { file: first.file, line: first.multiline_rows[0] }
  ["found {rows} with a line break in a cell, {danger}. The first starts at {place}"]
}

fn ignored_headings(doubts: Doubts) -> List<Text> {
  var found = List<Text>()
  for heading in doubts.possible_referrers {
    danger = "so payment pages may earn credit"
    found.push("{doubts.file} has no referrer column, and \"{heading}\" is ignored, {danger}")
  }

  for heading in doubts.possible_currencies {
    danger = "so different currencies may be added together"
    found.push("{doubts.file} has no currency column, and \"{heading}\" is ignored, {danger}")
  }

  found
}

fn repeated_spend(spending: [Spend]) -> List<Text> {
  repeats = spending.size - Set.of(spending).size
  if repeats == 0 { return [] }
  rows = repeats.with_noun("spend row", "spend rows")
  ["counted {rows} that repeated another's time, channel and amount"]
}

fn spend_without_contacts(history: History) -> List<Text> {
  paid = Set.of(history.spending.map(spend => spend.channel))
  history.unused(paid.keys().sorted())
    .map(channel => "the channel \"{channel}\" has spend, but no contact has it")
}

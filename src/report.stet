// Lays out the report.
import printf
import unicode
import ./contacts { no_contact }
import ./display { money }
import ./disputes { Dispute, Route }
import ./methods { ByMethod }
import ./policy { Policy }
import ./road { Verdict }
import ./summary { Summary }
import ./totals { Credit, Totals }

// `path_count` is the most disputed paths to list.
pub fn render(summary: Summary, policy: Policy, path_count: Size) -> Text {
  var sections: List<Text> = [revenue(summary.totals), contact_counts(summary)]
  if summary.totals.order_count > 0 { sections.push(net_credit(summary, policy)) }
  if summary.totals.returned > 0 { sections.push(taken_back(summary.totals)) }
  for index, dispute in summary.routes.most_disputed(path_count) {
    if index == 0 { sections.push("Paths on which the methods disagree most\n") }
    sections.push(disputed_path(index + 1, dispute))
  }

  sections.join("\n")
}

fn revenue(totals: Totals) -> Text {
  rows: List<List<Text>> = [
    [totals.order_count.with_noun("order", "orders"), money(totals.ordered)],
    ["Returned", money(totals.returned)],
    ["Net revenue", money(totals.net())],
  ]

  unicode.format_table(rows, [:left, :right])
}

fn contact_counts(summary: Summary) -> Text {
  labels: List<(Verdict, Text)> = [
    (:counts, "Contacts on a path to an order"),
    (:payment_page, "False referrals from payment pages"),
    (:expired, "Beyond their time limit"),
    (:after_order, "With no order after them"),
  ]

  var rows = List<List<Text>>()
  for (verdict, label) in labels {
    rows.push([label, (summary.verdicts.get(verdict) else 0).with_commas()])
  }

  unicode.format_table(rows, [:left, :right])
}

fn net_credit(summary: Summary, policy: Policy) -> Text {
  var rows: List<List<Text>> = [["Channel", "Time limit", "Would claim"] + display.method_titles()]
  var all_claimed: i128 = 0, all_kept = ByMethod {}
  for (channel, total) in ranked(summary.totals) {
    claimed = summary.claimed.get(channel) else 0
    rows.push([channel, limits(channel, policy), money(claimed)] + display.method_cells(total.kept))
    all_claimed += claimed.units
    all_kept = all_kept.plus(total.kept)
  }

  rows.push(["Total", "", display.large_money(all_claimed)] + display.method_cells(all_kept))
  lines = unicode.format_table(rows, [:left, :left, :right, :right, :right, :right])
  "Credit after returns (weight halves every {display.span(policy.half_life)})\n{lines}"
}

fn limits(channel: Str, policy: Policy) -> Text {
  if channel == no_contact { return "" }
  set = policy.limits_of(channel)
  usual = display.span(set.usual)
  if set.view == set.usual { usual } else { "{usual}, views {display.span(set.view)}" }
}

fn taken_back(totals: Totals) -> Text {
  var rows: List<List<Text>> = [["Channel"] + display.method_titles()]
  for (channel, total) in ranked(totals) {
    if total.kept != total.earned {
      rows.push([channel] + display.method_cells(total.earned.minus(total.kept)))
    }
  }

  "Taken back by returns\n{unicode.format_table(rows, [:left, :right, :right, :right])}"
}

fn disputed_path(rank: Int, dispute: Dispute) -> Text {
  totals = dispute.traffic.totals
  disputed = dispute.traffic.disputed
  largest = dispute.traffic.largest_id
  source = if totals.order_count == 1 {
    "order {largest}"
  } else {
    "{totals.order_count.with_commas()} orders, of which the largest is {largest}"
  }

  var rows: List<List<Text>> = [["Channel"] + display.method_titles()]
  for channel in Set.of(dispute.route) {
    rows.push([channel] + display.method_cells(totals.channels[channel].kept))
  }

  heading = "{rank}. {route_text(dispute.route)}"
  size = "{money(disputed)} in dispute, out of {money(totals.net())} from {source}"
  lines = unicode.format_table(rows, [:left, :right, :right, :right])
  "{printf.replace_control_chars(heading)}\n{printf.replace_control_chars(size)}\n{lines}"
}

const steps_at_each_end = 4

// Leaves out the middle of a long route.
fn route_text(route: Route) -> Text {
  hidden = route.size - 2 * steps_at_each_end
  if hidden < 2 { return route.join(" > ") }
  start = route.first_items(steps_at_each_end).join(" > ")
  "{start} > ({hidden.with_commas()} more) > {route.last_items(steps_at_each_end).join(" > ")}"
}

expect route_text("a b c d e f g h i".words().map(word => Text(word)))
  == "a > b > c > d > e > f > g > h > i"

expect route_text("a b c d e f g h i j".words().map(word => Text(word)))
  == "a > b > c > d > (2 more) > g > h > i > j"

// Returns the channels with the most fading-weight credit first.
fn ranked(totals: Totals) -> List<(Text, Credit)> {
  var channels = totals.channels.map((channel, total) => (channel, total))
  channels.sort_by(((channel, total)) => (-total.kept.fading, channel[..]))
  channels
}

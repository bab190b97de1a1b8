// The return on ad spend, which is net revenue divided by spend.
import ./display
import ./orders { Money }

// Returns it with two decimals and no thousands separators, or none if nothing was spent.
pub fn text(net: Money, spend: Money) -> Text? {
  if spend == 0 { return none }
  display.two_decimals(hundredths(net, spend))
}

// Halves go away from zero. A large net over a few cents of spend doesn't fit in an Int.
fn hundredths(net: Money, spend: Money) -> i128 {
  require spend > 0

  // It's within half a hundredth of the exact ratio, and at exactly half it's the further from
  // zero.
  spec excess = 2 * (result * spend.units - 100 * net.units)
  claim if net >= 0 { -spend.units < excess <= spend.units }
  claim if net < 0 { -spend.units <= excess < spend.units }

  cost = i128(spend.units)
  half = if net < 0 { -cost } else { cost }
  (200 * i128(net.units) + half) / (2 * cost)
}

expect text(1330, 400) == "3.33" and text(-1330, 400) == "-3.33"
expect text(2.01, 2) == "1.01" and text(2.01, 2.01) == "1.00" and text(1, 3) == "0.33"
expect text(-0.01, 2) == "-0.01" and text(-0.01, 2.01) == "0.00" and text(0, 5) == "0.00"
expect text(5, 0) is none and text(0, 0) is none
expect text(-92_233_720_368_547_758.06, 0.01) == "-9223372036854775806.00"

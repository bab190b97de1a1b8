# Notes

## Open questions about the spec
- Whose is `https://blog.example%2Fb@paypal.com/`? If an escape stands for its character it's the
  blog's, but it has the shape of `https://a%2Fb@paypal.com/`, which has to be PayPal's. It's read as
  PayPal's, as a browser would.

## Rules that must always hold
1. Under every method, an order's shares add up to its value, to the cent.
2. A contact after the purchase, or beyond its channel's time limit, earns nothing.
3. A payment page never earns credit for sending the buyer back to the shop. A contact is dropped as
   one just when the first host in its referrer or its channel is a payment site or app, whether it's
   plain, labeled or encoded once.
4. A return takes back exactly its amount, only from the channels that received the order's credit,
   and never more from one than it received.
5. A contact that came before one purchase earns nothing from the buyer's later ones.
6. The report never shows more or less revenue than the shop earned.
7. The order of the rows and files never changes the answer.
8. No line of a file is swallowed by another row without a refusal or a warning.
9. Amounts that are marked with different currencies are never added together. Nor are amounts added
   in silence when a file's only currency column was ignored for having more than "currency" in its
   heading.
10. A closed period stays closed: adding events dated after it never changes its figures.
11. Under every method, a channel's net over all the periods equals its credit in `report`, to the
    cent.
12. Each cent of spend appears in exactly one period, under its own channel.
13. Without `pass_on`, or with an empty list, no share moves.
14. Passing on moves credit, and never makes or loses a cent of it.
15. A return takes nothing from a contact that passed its shares on.
16. A channel has one row, one time limit and one spend, whether it's written with `İ`, `I` or `i`.

## Other rules
- A path starts after the buyer's previous order, even a free or a returned one.
- An order with an empty path goes to `(no contact)`.
- The time limit is 30 days and the half-life is 7 days, unless the rules say otherwise.
- A contact at the very instant of the order counts, and so does one exactly at its time limit.
- Times are read to the microsecond, and any further digits are dropped.
- A channel named just `paypal` earns, but `display / klarna.com` doesn't, unless that host is in
  `not_payment_hosts`.
- Dots at the ends of a run aren't part of a host, however many there are, so `Wait...` isn't one.
- A word that starts with `/` is a path, but `//paypal.com` and `referral /paypal.com` are PayPal's.
- A `?` or a `#` hides the rest of its word, which ends at a space or a `|`. But outside a path, a `#`
  is part of the label if it comes before a digit, or starts any word but the first.
- Nothing counts after the path of an address with a scheme, even past a space. Nor does anything after
  a path's query or fragment, or after any query with a `=`.
- A name before `@` is a user's after `//`, and in a bare `ann.lee@paypal.com`. With a label and no
  `//`, as in `Email: ann.lee@paypal.com`, the first host is `ann.lee`.
- A bad escape ends a host. An escape that's left after decoding once is part of the host.
- Between a plain `//` and a plain `@`, an escape is part of the user's name. But once a dot and then
  `%3F` have come, the `@` is in a query, as in `https://paypal.com%2F%3Fto=ann@shop.example`.
- Shares are rounded down for each contact. The cents left over go to the contacts that lost most by
  that, and to the earlier of two that lost the same.
- Returns have no time limit. They're applied oldest first, or smallest first at the same instant,
  each in proportion to what the order's shares still hold.
- Channels, types and column names ignore case, and `referer` is taken for `referrer`. Customer and
  order ids have to match exactly, apart from spaces around them.
- In a channel's name, an `I` or an `i` with a separate dot above it (U+0307) is `i` too.
- Rules that have one channel twice in `channels`, as `indirim` and `İndirim`, are refused.
- Contacts at the same instant go view, email, click, and then by channel name and referrer.
- One customer's orders at the same instant are one purchase, and share a path.
- A contact or an order that's repeated exactly counts once, and only a referrer's host is compared.
  An app and a site of the same name are two hosts, and the site goes first.
- One order id with two different times, customers or amounts is refused.
- A return is refused if it's earlier than its order, or more than is left of it. Its customer
  column is ignored, since gifts are returned too.
- Two returns with the same order, time and amount are refused, even if that order isn't in the input.
- A return of an order that isn't in the input takes nothing back, and is reported.
- All the amounts in the input, spend included, have to add up to at most
  92,233,720,368,547,758.07.
- A channel with no `view_limit` of its own gives views the shorter of its limit and the file's
  `view_limit`. Its own `view_limit` may be longer than its `limit`.
- Disputed paths with the same amount are listed by their channels' names. A path with nothing in
  dispute isn't listed.
- Money in dispute is worked out for each order, and then added up for its path. Two orders on one
  path may pass their shares to different channels, and they don't cancel out.
- A contact or a spend row whose channel is named `(no contact)` is refused.
- A column that's read can't be there twice, and a row needs as many cells as the header.
- Empty rows are skipped. A contact or an order with no customer is refused, so give each guest an
  id of their own.
- A lone carriage return in a cell is a line break too. A line break is refused or warned of even at
  a cell's edge, in a row that's otherwise empty, or in a column that the row's type doesn't use.
- Currencies are compared by name, so `EUR` and `€` are two.
- A day starts at its first midnight. Where the clocks then go back into the day before, as in
  St. John's until 2010, the repeated hour stays in the new day, so that a closed period can't reopen.
- A zone's name has to match in case. Its clocks come from a copy of the IANA database that's built
  into the program, and not from the machine.
- Periods stay within the years 0 to 9999, so the first and the last take any time beyond them.
- A free order, a return of 0.00 and a spend of 0.00 each list their period and their channels.
- A spend row's customer, order and referrer are ignored.
- Three equal spend rows are two repeats. One instant is the same time at any offset, but a date
  alone is never the same time as an instant.
- Any contact spares its channel the warning about spend, even one that earns nothing.
- In the tables, a ROAS has thousands separators, as amounts do.
- A control character in a channel's name is printed as U+FFFD, in CSV too.
- A view of a channel in `pass_on` passes its shares on too. `order` says "passed to" even if the
  shares were all 0.00.
- A name that's in both `channels` and `pass_on`, and that no contact has, gets one warning in all.
  A blank name is warned of like any other.

# Notes

## Rules that must always hold
1. Under every method, an order's shares add up to its value, to the cent, both before and after
   they're passed on.
2. A contact earns nothing from a purchase if it came after it, is beyond its channel's time limit,
   or came before an earlier purchase by that buyer.
3. A payment page never earns credit for sending the buyer back to the shop. A contact is dropped as
   one just when the first host in its referrer or its channel is a payment site or app, whether it's
   plain, labeled or encoded once.
4. A return takes back exactly its amount, only from the channels that received the order's credit,
   and never more from one than it received. It takes nothing from a contact that passed its shares on.
5. The report never shows more or less revenue than the shop earned.
6. The order of the rows and files never changes the answer.
7. No line of a file is swallowed by another row without a refusal or a warning.
8. Amounts that are marked with different currencies are never added together. Nor are amounts added
   in silence when a file's only currency column was ignored for having more than "currency" in its
   heading.
9. A closed period stays closed: adding events dated after it never changes its figures.
10. Under every method, a channel's net over all the periods equals its credit in `report`, to the
    cent.
11. Each cent of spend appears in exactly one period, under its own channel.
12. A channel has one row, one time limit and one spend, whether it's written with `İ`, `I` or `i`.

## Other rules
These are the ones that neither SPEC.md nor README.md gives.

### Rows and columns
- Types and column names ignore case. Customer and order ids have to match exactly, apart from spaces
  around them.
- A column that's read can't be there twice, and a row needs as many cells as the header. Empty rows
  are skipped.
- A return's customer is ignored, since gifts are returned too. So are a spend row's customer, order
  and referrer.
- A lone carriage return in a cell is a line break too. A line break is refused or warned of even at
  a cell's edge, in a row that's otherwise empty, or in a column that the row's type doesn't use.
- Times are read to the microsecond, and any further digits are dropped.
- All the amounts in the input, spend included, have to add up to at most
  92,233,720,368,547,758.07.
- Currencies are compared by name, so `EUR` and `€` are two.

### Channels
- In a channel's name, an `I` or an `i` with a separate dot above it (U+0307) is `i` too.
- A contact or a spend row whose channel is named `(no contact)` is refused. So are rules that have one
  channel twice in `channels`, as `indirim` and `İndirim`.
- Any contact spares its channel the warnings that no contact has it, even one that earns nothing. A
  name that's in both `channels` and `pass_on` gets one such warning in all, and a blank name gets one
  like any other.

### Hosts
- Dots at the ends of a run aren't part of a host, however many there are, so `Wait...` isn't one.
- Where no host counts, the first name after any scheme and user stands in for it, as in
  `http://ann@localhost:8080/`. It tells referrers apart, and can be listed in `payment_hosts`.
- A channel named just `paypal` earns, but `display / klarna.com` doesn't, unless that host is in
  `not_payment_hosts`.
- A bad escape ends a host. An escape that's left after decoding once is part of the host.
- A name before `@` is a user's after `//`, and in a bare `ann.lee@paypal.com`. With a label and no
  `//`, as in `Email: ann.lee@paypal.com`, the first host is `ann.lee`.
- Between a plain `//` and a plain `@`, an escape is part of the user's name, so
  `https://blog.example%2Fb@paypal.com/` is PayPal's. But once a dot and then `%3F` have come, the `@`
  is in a query, so `https://paypal.com%2F%3Fto=ann@shop.example` is PayPal's too.
- A word that starts with `/` is a path, but `//paypal.com` and `referral /paypal.com` are PayPal's.
- A `?` or a `#` hides the rest of its word, which ends at a space or a `|`. But outside a path, a `#`
  is part of the label if it comes before a digit, or starts any word but the first.
- Nothing counts after the path of an address with a scheme, even past a space. Nor does anything after
  a path's query or fragment, or after any query with a `=`.

### Repeats
- A contact is a repeat if its customer, time, type, channel and referrer's host are all another's. An
  app and a site of the same name are two hosts.
- An order is a repeat if its id, time, customer and amount are all another's. One id with two
  different times, customers or amounts is refused.
- A return is a repeat if its order, time and amount are all another's, even if that order isn't in the
  input.
- Three equal spend rows are two repeats.
- One instant is the same time at any offset, for every kind of row.

### Ties
- A contact at the very instant of the order counts, and so does one exactly at its time limit.
- Contacts at the same instant go view, email, click, and then by channel name and referrer's host. A
  site goes before an app of the same name.
- One customer's orders at the same instant are one purchase, and share a path.
- Returns at the same instant are applied smallest first.
- Disputed paths with the same amount are listed by their channels' names.

### Shares and returns
- Shares are rounded down for each contact. The cents left over go to the contacts that lost most by
  that, and to the earlier of two that lost the same.
- A view of a channel in `pass_on` passes its shares on too. `order` says "passed to" even if the
  shares were all 0.00.
- Returns have no time limit. One is refused if it's earlier than its order, or more than is left of it.
- Money in dispute is worked out for each order, and then added up for its path. Two orders on one
  path may pass their shares to different channels, and they don't cancel out. A path with nothing in
  dispute isn't listed.

### Periods
- A day starts at its first midnight. Where the clocks then go back into the day before, as in
  St. John's until 2010, the repeated hour stays in the new day, so that a closed period can't reopen.
- A zone's name has to match in case. Its clocks come from a copy of the IANA database that's built
  into the program, and not from the machine.
- Periods stay within the years 0 to 9999, so the first and the last take any time beyond them.
- A free order, a return of 0.00 and a spend of 0.00 each list their period and their channels.

### Printing
- In the tables, a ROAS has thousands separators, as amounts do.
- A control character in a channel's name is printed as U+FFFD, in CSV too.

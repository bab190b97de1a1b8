# The Road to an Order

Every advertising channel claims the same sale, so a shop's marketers see more revenue than they
earned. `road` is a command that reads your ad views, clicks, emails, orders and returns. It rebuilds
the path to each order and shares out its revenue once, so you can see what each channel earned.

## A first example

Ann clicks a social ad, clicks a search ad a week later, comes back from PayPal and places an order
of 90.00. Run these commands from the top of this project to build `road`, save those four events
and report on them:

```sh
stet release -o out/road

cat > out/events.csv <<END
time,type,customer,channel,referrer,order,amount
2026-03-01T09:00:00Z,click,ann,social,,,
2026-03-08T09:00:00Z,click,ann,search,,,
2026-03-08T09:20:00Z,click,ann,referral,https://www.paypal.com/,,
2026-03-08T09:21:00Z,order,ann,,,1001,90.00
END

out/road report out/events.csv
```

The last command prints this:

```text
1 order      90.00
Returned      0.00
Net revenue  90.00

Contacts on a path to an order      2
False referrals from payment pages  1
Beyond their time limit             0
With no order after them            0

Credit after returns (weight halves every 7d)
Channel  Time limit  Would claim  First contact  Last contact  Fading weight
search   30d               90.00           0.00         90.00          60.00
social   30d               90.00          90.00          0.00          30.00
Total                     180.00          90.00         90.00          90.00

Paths on which the methods disagree most

1. social > search
90.00 in dispute, out of 90.00 from order 1001
Channel  First contact  Last contact  Fading weight
social           90.00          0.00          30.00
search            0.00         90.00          60.00
```

Search and social would each claim the whole sale, which makes 180.00. Each of the three methods
shares out just the 90.00. PayPal earns nothing, since it only sent Ann back to the shop.

## How an order is shared out

Each row of the input is an *event*, and a view, a click or an email is a *contact*. An order's *path*
holds the buyer's contacts since their previous order, apart from those beyond their channel's time
limit and false referrals from payment pages. Three methods share the order's value along that path:

- **First contact** gives it all to the first contact.
- **Last contact** gives it all to the last.
- **Fading weight** shares it among all of them, and a contact's weight halves every 7 days.

An order with an empty path is listed under `(no contact)`. Returns take credit back from the contacts
that received it. They're applied oldest first, each in proportion to what the shares still hold.

Even a free or a returned order ends a path. If you don't want a free sample or a replacement to use
up the contacts before it, leave those orders out of the input.

## Events

Give any number of UTF-8 CSV files, with their rows in any order. The first row names the columns,
and unknown columns are ignored. Every row needs a `time` with its zone, such as
`2026-03-01T09:30:00Z` or `2026-03-01T10:30:00+01:00`, and a `type`:

| `type` | Other columns |
|-|-|
| `view`, `click` or `email` | `customer`, `channel`, and optionally `referrer`, a URL (which may be percent-encoded) or a host |
| `order` | `customer`, `order` (its id), `amount`, such as `19.90`, and optionally `currency` |
| `return` | `order`, the `amount` that was refunded, with no minus sign, and optionally `currency` |
| `spend` | `channel`, the `amount` that was spent, with no minus sign, and optionally `currency` |

A contact or an order with no customer is refused. Repeated contacts and orders, and returns of orders
that aren't in the input, are left out with a warning. A repeated return is refused.

A spend row's time, and no other's, may be a date alone, such as `2026-03-01`, which is that date in
any zone. Spend is never a contact. `report` and `order` check these rows, and otherwise ignore them.

A line break in a cell of any column that's read is refused, since a stray quote may have swallowed
rows. In a heading or any other column, such as a note, it's allowed, and one warning says how many
rows have one and where the first starts.

If a file has no `referrer` (or `referer`) column, each heading that contains "refer", such as
`Referrer URL`, gets a warning. That column is still ignored, so rename it to have it read.

Nothing is converted, so the input is refused if its orders, returns and spend name more than one
currency, in any of the files. Even a repeated row counts, and so does a return of an unknown order.
Case and surrounding spaces don't matter, an empty cell names none, and a contact's currency is
ignored.

If a file has an `amount` column and no `currency` column, each heading that contains "currency" in
any case, such as `Currency Code`, gets a warning. That column is still ignored and the amounts are
still added, so rename it to have it checked. A heading without that word, such as `CCY` or `Währung`,
gets no warning.

## Commands

There are three commands, and the files in [example/](example) are a small shop to try them on.

The exit code is 1 for a mistake in the events or an unknown order, 2 for a wrong option, wrong rules
or an unreadable file, and 3 if output was lost. Ten million rows take 10 to 20 seconds, depending on
the machine, and about 2.6 GB of memory, or several times that if their referrers are long.

### Reporting each channel's credit

    out/road report --rules example/rules.json example/contacts.csv example/orders.csv

`report` shows each channel's credit after returns ([its output](test/report.txt)). "Would claim" is
the net value of every order whose path the channel is on, as if it had been alone there.

The report ends with the five paths (or `--paths N`) that have the most money *in dispute*, which is
the net revenue that doesn't go to the same channel under all three methods. There, a run of contacts
from one channel is one step.

### Explaining one order

    out/road order 1003 --rules example/rules.json example/contacts.csv example/orders.csv

`order` shows what each of the buyer's contacts earned from one order, or why it earned nothing
([its output](test/order.txt)).

### Closing a month

    road statement [--by month|week] [--zone NAME] [--csv] [--rules PATH] FILES...

`statement` sets each channel's credit against its spend, period by period. To close April, wait
until it has ended in your zone, and give it April's files **and all the earlier events too**. April's
orders have contacts in March, and many of its returns are of earlier orders, so files that are cut to
one month give wrong paths and lose refunds.

    out/road statement --zone Europe/Berlin --rules example/rules.json example/*.csv

That prints a table for each month:

    2026-03: 245.49 ordered, 0.00 returned
    Channel       Spend  First contact  ROAS  Last contact  ROAS  Fading weight  ROAS
    search        40.00          60.00  1.50        140.00  3.50         100.00  2.50
    newsletter     0.00          25.50     -         25.50     -          65.50     -
    display       25.00           0.00  0.00         60.00  2.40          40.00  1.60
    social        30.00         140.00  4.67          0.00  0.00          20.00  0.67
    (no contact)   0.00          19.99     -         19.99     -          19.99     -
    Total         95.00         245.49  2.58        245.49  2.58         245.49  2.58

    2026-04: 0.00 ordered, 35.00 returned
    Channel     Spend  First contact   ROAS  Last contact   ROAS  Fading weight   ROAS
    social       0.00         -35.00      -          0.00      -          -5.00      -
    newsletter   0.00           0.00      -          0.00      -         -10.00      -
    search      10.00           0.00   0.00        -35.00  -3.50         -20.00  -2.00
    Total       10.00         -35.00  -3.50        -35.00  -3.50         -35.00  -3.50

The methods' columns show *net*, which is *earned* minus *returned*. An order's shares are earned in
the order's period, and what a return takes back is returned in the return's own. So April's return
of a March order leaves March as it was. With the same rules and zone, adding events dated after a
period never changes its figures, though adding a late export of its own or earlier events can.

- **Periods** are calendar months, or with `--by week` they run from Monday to Sunday and are named
  by their Monday. They follow the clocks of `--zone`, an IANA name, which is UTC by default. A period
  is listed if it has an order, a counted return or a spend row.
- **A channel** is listed if it has a spend row in the period, or is on the path of an order that was
  placed or had a return in it. The highest fading net comes first, with ties by name.
- **ROAS**, the return on ad spend, is net divided by spend, rounded to two decimals with halves away
  from zero. With no spend it's `-`.
- **`--csv`** prints the same rows for a spreadsheet, with earned, returned, net and ROAS for each
  method, and without totals or thousands separators. With no spend, ROAS is empty. A channel that
  starts with `=`, `+`, `-` or `@` gets a `'` before it, so that it isn't run as a formula.

Every spend row counts, since two campaigns may cost the same. `statement` warns how many repeated
another's time, channel and amount, and names each channel that has spend but no contact.

## Rules

`--rules` names a JSON file like [example/rules.json](example/rules.json). All of its settings are
optional, and lengths of time are written as `"30d"`, `"12h"` or `"1d12h"`.

| Setting | Meaning | Default |
|-|-|-|
| `limit` | How long before an order a contact still counts | 30 days |
| `view_limit` | A limit for views, which is usually shorter | the channel's limit |
| `channels` | A `limit` and a `view_limit` for each channel, by name | the two above |
| `half_life` | The time in which a fading weight halves | 7 days |
| `payment_hosts` | Hosts to add to the list of payment pages | PayPal, Stripe, Klarna and [others](src/policy.stet) |
| `not_payment_hosts` | Hosts to take off that list, as when you advertise on one | none |
| `pass_on` | Channels whose contacts [pass their credit back](#passing-credit-back) | none |

A channel with no `view_limit` of its own gives views the shorter of its limit and the file's
`view_limit`. Its own `view_limit` may be longer than its `limit`.

Channels' names ignore case and surrounding spaces. One that's in `channels` or `pass_on`, but that no
contact in the input has, gets a warning, since it may be misspelled.

In events and rules alike, the Turkish `İ` in a channel's name is the same as `I` and `i`, and is
printed as `i`. The dotless `ı` is a letter of its own, so `KIŞ` and `kış` are two channels.

### Payment pages

A contact is dropped if the first host in its referrer, or the first in its channel's name, is on the
list of payment hosts or is a subdomain of one.

- **An address may be encoded,** wholly or in part, and with or without a scheme, as in
  `https:%2F%2Fwww.paypal.com%2F` or `paypal.com%2Fpay`. A bad escape, as in `paypal.com%2`, doesn't
  hide the host. It's decoded only once, so `https%253A%252F%252Fwww.paypal.com%252F` earns.
- **It may have a label,** as in `1. Referral: paypal.com` or `source=paypal.com`. A host is a run of
  letters of any alphabet, digits, hyphens, underscores and dots, with a dot that isn't at either end.
  So `paypal.com-referral` earns, and so does `v1.2 paypal.com`, whose first host is `v1.2`.
- **Its path, query and fragment don't count,** so `http://localhost/paypal.com` and
  `/cart?back=paypal.com` earn. But `cart/paypal.com` can't be told from a label, and is dropped.
- **An app has no subdomains.** A name after `android-app://` is a payment page only if that whole
  name is on the list, as PayPal's app is, so `android-app://com.acme.shop.app/` earns. Without that
  scheme it can't be told from a site, so `com.acme.shop.app` is dropped as a subdomain of `shop.app`.

No list of payment pages is complete, so a shop must add its own to `payment_hosts`, such as its
buyers' banks. Until then, they earn credit like any other referral.

### Passing credit back

People often click an ad, and come back later by typing your address. With `{"pass_on": ["direct"]}`,
the ad gets that visit's credit:

    Earned                Type   Channel  First contact  Last contact  Fading weight
    2026-03-01T12:00:00Z  click  search           90.00         90.00          90.00
    2026-03-08T12:00:00Z  click  direct            0.00          0.00           0.00  passed to search

- A contact of a listed channel passes its shares, under all three methods, to the latest click or
  email before it **on the order's path** whose channel isn't listed. If there's none, it keeps them.
  "Before" follows the order in which `order` lists contacts, also at the same instant.
- So views are skipped, and so are the contacts that can't earn from the order: those beyond their
  time limit, from a payment page, or before the previous order.
- Shares are worked out and rounded as usual, and then passed on whole. Returns are split by what each
  contact holds after that. The report's credit and disputed paths, and `statement`, use those shares.
- A contact that passes on is still a step of its path. It counts in the report's counts and in "Would
  claim", and its channel is still listed, even with all zeros.

Like any change of the rules, changing `pass_on` changes the statements of past periods too.

## Limits that can cause wrong figures

- **Overlapping exports count twice where they differ.** A refund is taken back twice if its two times
  differ in precision, and a click counts twice if only one copy has its referrer. The same spend as a
  date and as an instant counts twice with no warning.
- **An order needs one row.** If an export has a row for each item, two items of one price count once.
- **Guests who share an id, such as `NULL`, are one buyer,** so one's ad earns from another's order.
  That can be slow too. Give each guest an id of their own.
- **A file that's cut inside its last amount is read as whole,** so `80.00` cut to `8` is 8.00.
- **Some slips are read as something else.** The amount `1.500` is 1.50, and the length `1m` is a minute.
- **Only the last `--rules` counts,** so keep all your rules in one file.
- **The file's general `view_limit` can only shorten a limit.** To give views longer, set a channel's
  own `view_limit`.
- **`not_payment_hosts` can't spare a subdomain** of a host that's still listed.

## What's proved

The proofs cover the calculation. They start from rows that have been read and filed, and end at
figures that haven't yet been printed. They hold for every run that gives an answer.

**From rows to customers**
- Each order is kept once, under its own buyer. Each customer has all of their own contacts, once
  each, and nobody else's.
- An order's returns add up to the return rows that name it, and to no more than its value. A return
  is set aside only if its order isn't in the input.
- The check on currencies refuses any second currency that it's given.

**For one order**
- Under every method, its shares add up to its value to the cent, and none is negative.
- A contact earns nothing from it if it came after it, is beyond its time limit, or came at or
  before the time of an earlier order by that customer.
- A contact earns nothing if the host that was found in its referrer or in its channel's name is a
  listed payment host, or is a subdomain of one and wasn't taken for an app.
- Every other contact of that customer is on its path, oldest first. First contact gives everything
  to the earliest of them, and last contact to the latest, or to the one that it passes on to.
- When it's shared out under a `pass_on` list, a contact of a listed channel passes its rounded shares,
  whole, to the latest click or email before it on the path whose channel isn't listed, if there is
  one. It's left with nothing, and returns take nothing from it. No other share moves, so with no
  channel listed, none does.
- Its returns take back exactly their amount, and never more from a share than it received.
- Each return takes from each share in proportion to what it still holds, to within a cent.

**For the report's figures**
- Each order and each of its returns is counted once.
- Under every method, a channel's credit is the sum of its own shares of all the orders, both before
  and after returns. So a return only takes from the channels that received its order.
- A channel keeps between nothing and what it earned, and what the channels keep adds up to the net
  revenue.
- A contact is judged to be "on a path" if some order's path has it, and not otherwise. Payment pages
  aside, it has "no order after" it if its customer never ordered at that time or later, and not
  otherwise.

**For the statement's figures**
- Under every method, a channel's net over all the periods equals its credit after returns in the
  report, to the cent.
- A channel's spend in a period is the sum of its own spend rows that were found to be in that period,
  so each cent is counted once.
- The division for a ROAS rounds to the nearest hundredth, with halves away from zero.

## What's only tested

It isn't proved that every run gives an answer, and nothing in this list is proved either.

- **Reading.** Tests check that valid events and rules are accepted and wrong ones refused, and that no
  line is swallowed in silence. They check that each row is filed under its customer or its order, that
  every amount goes through the check on currencies, and that the order of rows and files doesn't
  matter.
- **Payment pages.** Tests check what's on the list, how the host is found in a plain, labeled or
  encoded address, and how an app is told from a site.
- **Shares.** Tests check the order of contacts at the same instant, the sizes of the fading weights,
  and who gets a cent that's left over. They check that your whole `pass_on` list is applied to every
  order, and that returns are applied oldest first.
- **The report.** Tests check the counts of contacts, "Would claim" and the disputed paths.
- **The statement.** Tests check which period a row is in, which periods and channels are listed, a
  channel's net in any one period, the CSV's earned and returned columns, the headings' figures and the
  totals. They check that a ROAS divides the right net by the right spend. They check that a closed
  period stays closed, by cutting generated histories off after each of their periods.
- **Printing.** Tests check the warnings, the errors and the CSV's header. Every other word and figure
  that the three commands print is compared with an independent model's, on small generated histories
  with generated rules, half-lives and times.

To check the proofs and run the tests, use `stet prove` and `stet test --scripts`.

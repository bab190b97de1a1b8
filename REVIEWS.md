# Reviews

## 2027-01-07, of e3523c0

Two bugs, both of which let a payment page earn credit. None was found in the sums or in `pass_on`.

### Bugs

For both, put the channel and the referrer in this file, and run `road order 1 FILE`:

    time,type,customer,channel,referrer,order,amount
    2026-03-01T00:00:00Z,click,a,search,,,
    2026-03-02T00:00:00Z,click,a,CHANNEL,REFERRER,,
    2026-03-03T00:00:00Z,order,a,,,1,80.00

The right answer is that the second click is "from a payment page", and search gets 80.00 under all
three methods. Instead that click gets 80.00 under last contact and 41.98 under fading weight, with
exit code 0 and no warning.

1. **A payment page earns when its address is only partly encoded.** The channel is `referral`, and
   the referrer is `https:%2F%2Fwww.paypal.com%2F`, as written by encoders that leave a colon alone.
   `https%3A//www.paypal.com%2Fpay` does the same. Rule 3 in NOTES.md says that a payment page never
   earns, "whether its address is plain or encoded", and neither is among the exceptions that it
   names. `https%3A%2F%2Fwww.paypal.com%2F` gets the right answer.
2. **A payment page earns under some labels.** The referrer is empty, and the channel is any of
   `1. Referral: paypal.com`, `Ref. https://www.paypal.com/`, `paypal.com;referral` and
   `source=paypal.com`. NOTES.md says that a contact is from a payment page if the first host in its
   channel's name is a payment host, and each of these has just the one host.
   `Referral: paypal.com` gets the right answer.

### For the owner to decide

Each of these was tried, and does what README.md or NOTES.md says or allows. None gets a warning
unless that's said.

- **Currencies under another heading are added together.** With a column headed `Currency Code`,
  orders of 100 EUR and 10000 JPY report 10,100.00. A heading like `Referrer URL` gets a warning.
  Should this?
- **Other payment pages take the sale,** as in the bugs above: `https://www.paypal.be/`, which isn't
  on the list, `paypal.com%2Fpay`, which has no scheme, and
  `https%253A%252F%252Fwww.paypal.com%252F`, which is encoded twice.
- **One click in two exports is two contacts** if only one has its referrer. So a return from PayPal
  is dropped once, and its copy still takes all of last contact.
- **`direct` keeps the sale if the click before it has expired,** even with `pass_on`. This is the
  open question in NOTES.md.
- **At the same instant, a channel's name decides who's passed to.** With clicks from `ads`, `direct`
  and `search` at one time, `direct` passes to `ads`, and `search` is last. The ticket asks for that
  order, but it will matter if an export rounds its times to the day.
- **Two items of one price on one order count once,** if an export has a row for each item. The
  warning only says how many rows were repeated, and not that revenue was left out.
- **Spend on `display / klarna.com` shows a ROAS of 0.00,** since its clicks count as a payment page.
- **Some slips in writing are read as something else.** The amount `1.500` is 1.50, even if it meant
  fifteen hundred, and `"limit": "1m"` is a minute, even if it meant a month. A channel with an
  invisible U+200E after `search` gets its own row, which also reads `search`.

### What was tried

- 4,000 generated histories against a new model in exact fractions, through `report`, `order` and
  `statement --csv`, with `pass_on`, many ties, partial returns, spend and zones drawn from 597. All
  agreed but one, for Casablanca in 2040, where the model had an older zone database (2025b, against
  2026f).
- About 50 ways to write a payment page, and odd amounts, times, zones, rules and channel names,
  including formulas, control characters and the largest amount.
- Files that were cut short, empty, given twice, joined with their headers, in UTF-16, or reached
  through a link or a pipe. Stray quotes, a full disk, and the program's own CSV as input.
- Size: ten million rows with `pass_on` take 12 s for `report` and 8 s for `statement`. 10,000 files,
  200,000 channels, and 2,000 returns on a path of 20,000 contacts each take under 3 s. The one slow
  shape was 5,000 orders by one buyer at one instant, after 20,000 contacts, at 27 s. That isn't
  counted as a bug, since no real buyer seems likely to have it.

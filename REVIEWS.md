# Reviews

Each review describes the commit that it names. Bugs 1 to 4 have since been fixed, `paypal.com%2Fpay`
is dropped, and a heading such as `Currency Code` gets a warning.

## 2027-01-07, of e3523c0

Two bugs, both of which let a payment page earn credit. None was found in the sums or in `pass_on`.

### Bugs

For both, put the channel and the referrer in this file, and run `road order 1 FILE`:

    time,type,customer,channel,referrer,order,amount
    2026-03-01T00:00:00Z,click,a,search,,,
    2026-03-02T00:00:00Z,click,a,CHANNEL,REFERRER,,
    2026-03-03T00:00:00Z,order,a,,,1,80.00

The right answer is that the second click is "from a payment page", and search gets 80.00 under all
three methods. Instead that click gets 80.00 under last contact and 41.98 under fading weight, with
exit code 0 and no warning.

1. **A payment page earns when its address is only partly encoded.** The channel is `referral`, and
   the referrer is `https:%2F%2Fwww.paypal.com%2F`, as written by encoders that leave a colon alone.
   `https%3A//www.paypal.com%2Fpay` does the same. Rule 3 in NOTES.md says that a payment page never
   earns, "whether its address is plain or encoded", and neither is among the exceptions that it
   names. `https%3A%2F%2Fwww.paypal.com%2F` gets the right answer.
2. **A payment page earns under some labels.** The referrer is empty, and the channel is any of
   `1. Referral: paypal.com`, `Ref. https://www.paypal.com/`, `paypal.com;referral` and
   `source=paypal.com`. NOTES.md says that a contact is from a payment page if the first host in its
   channel's name is a payment host, and each of these has just the one host.
   `Referral: paypal.com` gets the right answer.

### For the owner to decide

Each of these was tried, and does what README.md or NOTES.md says or allows. None gets a warning
unless that's said.

- **Currencies under another heading are added together.** With a column headed `Currency Code`,
  orders of 100 EUR and 10000 JPY report 10,100.00. A heading like `Referrer URL` gets a warning.
  Should this?
- **Other payment pages take the sale,** as in the bugs above: `https://www.paypal.be/`, which isn't
  on the list, `paypal.com%2Fpay`, which has no scheme, and
  `https%253A%252F%252Fwww.paypal.com%252F`, which is encoded twice.
- **One click in two exports is two contacts** if only one has its referrer. So a return from PayPal
  is dropped once, and its copy still takes all of last contact.
- **`direct` keeps the sale if the click before it has expired,** even with `pass_on`. This is the
  open question in NOTES.md.
- **At the same instant, a channel's name decides who's passed to.** With clicks from `ads`, `direct`
  and `search` at one time, `direct` passes to `ads`, and `search` is last. The ticket asks for that
  order, but it will matter if an export rounds its times to the day.
- **Two items of one price on one order count once,** if an export has a row for each item. The
  warning only says how many rows were repeated, and not that revenue was left out.
- **Spend on `display / klarna.com` shows a ROAS of 0.00,** since its clicks count as a payment page.
- **Some slips in writing are read as something else.** The amount `1.500` is 1.50, even if it meant
  fifteen hundred, and `"limit": "1m"` is a minute, even if it meant a month. A channel with an
  invisible U+200E after `search` gets its own row, which also reads `search`.

### What was tried

- 4,000 generated histories against a new model in exact fractions, through `report`, `order` and
  `statement --csv`, with `pass_on`, many ties, partial returns, spend and zones drawn from 597. All
  agreed but one, for Casablanca in 2040, where the model had an older zone database (2025b, against
  2026f).
- About 50 ways to write a payment page, and odd amounts, times, zones, rules and channel names,
  including formulas, control characters and the largest amount.
- Files that were cut short, empty, given twice, joined with their headers, in UTF-16, or reached
  through a link or a pipe. Stray quotes, a full disk, and the program's own CSV as input.
- Size: ten million rows with `pass_on` take 12 s for `report` and 8 s for `statement`. 10,000 files,
  200,000 channels, and 2,000 returns on a path of 20,000 contacts each take under 3 s. The one slow
  shape was 5,000 orders by one buyer at one instant, after 20,000 contacts, at 27 s. That isn't
  counted as a bug, since no real buyer seems likely to have it.

## 2027-01-07, of 350d137

A second look at the same code. Two more bugs, both narrow, in which credit goes to the wrong channel.
The sums still add up. The two bugs above are still open.

### More bugs

Both use the file above, and `road order 1 FILE`. Each has exit code 0 and no warning.

3. **A real referral is dropped as a payment page.** The channel is `referral`, and the referrer is
   `android-app://com.acme.shop.app/`. That names an app of acme.com's, since an Android package's
   name runs backwards, and has nothing to do with the payment site `shop.app`. So the click should
   get 80.00 under last contact and 41.98 under fading weight, as one from
   `android-app://com.acme.store.app/` does. Instead it's "from a payment page", and search gets it
   all. Listing `com.acme.shop.app` in `not_payment_hosts` is refused, and listing `shop.app` lets the
   real payment page earn.

   The channel `blog.example;https://paypal.com` is dropped too, though NOTES.md says that the first
   host decides. With `|` for the `;` it earns.
4. **A Turkish channel escapes its time limit when it has a capital İ.** The channel is `İndirim`,
   with no referrer. Add the row `2026-03-02T00:00:00Z,click,b,indirim,,,`, and give it the rules
   `{"channels": {"indirim": {"limit": "12h"}}}`. README.md says that channels' names ignore case, so
   the click should be "beyond its limit of 12h", and search should get 80.00 under all three methods,
   as it does with `Indirim`. Instead the click gets 80.00 under last contact and 41.98 under fading
   weight, in a channel of its own that looks almost the same. Likewise `"pass_on": ["direkt"]`
   misses `DİREKT`, and spend on `indirim` is kept apart from the credit of `İndirim`. There's a
   warning only if no contact at all has the name in lower case.

More inputs for bugs 1 and 2, each of which earns: the referrers `https://www.paypal.com%2Fpay`,
`https://www%2Epaypal%2Ecom/` and `'https://www.paypal.com'`, and the channels
`Referral #2 paypal.com` and `paypal.com（参照）`.

### More for the owner to decide

Each was tried, and the documents allow it. None gets a warning.

- **One refund in two exports is taken back twice** if they differ in precision. Returns of 30.00 at
  `10:00:00Z` and `10:00:00.250Z` take 60.00, where two equal times are refused. Likewise, a
  repeated spend row isn't noticed if one has `2026-03-01` and the other `2026-03-01T00:00:00Z`.
- **A file that's cut inside its last amount is read as whole.** An order of `80.00` that's cut to `8`
  is 8.00. A last line with no line feed could get a warning.
- **A second `--rules` replaces the first.** Someone who keeps limits in one file and payment hosts in
  another loses one of them.
- **Some rules are accepted and do nothing.** `{"view_limit": "60d"}` still gives views 30 days. That's
  in NOTES.md, but README.md's "usually shorter" suggests that it can be longer. And
  `checkout.shopify.com` in `not_payment_hosts` is still dropped if `shopify.com` is in `payment_hosts`.
- **Guests with the id `NULL` or `0` are one buyer,** so one's ad earns from another's order. It's also
  a likely way to the slow shape above: with orders' times rounded to the day, 28 days of 300 orders
  and 10,000 clicks take 16 s.
- **A basket that's split into two orders a second apart** gives all of the second to `(no contact)`.
- **A channel named `x;=1+1;` is written to the CSV bare,** as the ticket asks. A spreadsheet that
  splits at semicolons would see a cell that starts with `=`. No spreadsheet was tried.
- **Warnings can be lost with exit code 0,** when standard error is full or closed.

### What else was tried

- The start of every month and week from 2000 to 2030, to the microsecond, in 598 zones, against
  Python's. All agreed but 13 names for Canada, Cuba and Morocco, from September 2026 on, where the
  program's newer zone database has other offsets.
- 3,000 generated histories with `pass_on`, shuffled and split across files, and cut off after a
  month. No answer changed, and no closed month did. 30,000 damaged copies gave no panic, and no
  figures with a refusal.
- Eight kinds of line ending, byte-order marks, NUL bytes, leap seconds, about 40 rules files, repeated
  and misplaced options, and names that differ in case or spacing in several scripts.
- Ten million rows in five shapes, such as a new visitor on each row, a new path for each order and
  nothing but spend. Four took at most 16 s and 3.6 GB. The fifth, a 6 GB file of long referrers, took
  22 s and 7.5 GB, so README.md's 2.6 GB holds only for some shapes. `order` on a path of two million
  contacts takes 3 s.

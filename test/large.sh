#!/bin/sh
# Runs a million contacts through the built program, with the shapes that could take quadratic time.
set -eu

awk '
function stamp(second) {
  return sprintf("2026-03-%02dT%02d:%02d:%02dZ",
    1 + int(second / 86400), int(second / 3600) % 24, int(second / 60) % 60, second % 60)
}
function click(customer, second) {
  printf "%s,click,%s,channel %d,,\n", stamp(second), customer, int(rand() * 12)
}
function order(customer, id, second) { printf "%s,order,%s,,%s,19.99\n", stamp(second), customer, id }
function refund(id, second, amount) { printf "%s,return,,,%s,%s\n", stamp(second), id, amount }
BEGIN {
  print "time,type,customer,channel,order,amount"
  month = 28 * 86400

  # Many ordinary buyers, of whom a tenth return something.
  for (i = 0; i < 100000; i++) {
    for (k = 0; k < 8; k++) click("c" i, int(rand() * month))
    order("c" i, "A" i, month)
    if (i % 10 == 0) refund("A" i, month + 1, "5.00")
  }

  # One very frequent buyer.
  for (i = 0; i < 100000; i++) { click("often", 2 * i); order("often", "B" i, 2 * i + 1) }

  # One very long path, to an order that comes back in parts.
  for (i = 0; i < 100000; i++) click("slow", 20 * i)
  order("slow", "C", month)
  for (i = 0; i < 10; i++) refund("C", month + i, "1.00")
}' > events.csv

# 200,001 orders of 19.99, less 50,010.00 of returns.
net='3,948,009\.99'
"$PROGRAM" report events.csv > report
grep -q "^Net revenue  *$net\$" report
grep -q "^Total .* $net  *$net  *$net\$" report

"$PROGRAM" order C events.csv > order
[ "$(grep -c ' click ' order)" = 200000 ]

# Some channels pass on, and one click has a very long run of direct visits after it.
echo '{"pass_on": ["direct", "channel 1", "channel 2"]}' > passing.json
awk 'BEGIN {
  print "time,type,customer,channel,order,amount"
  print "2026-03-01T00:00:00Z,click,regular,search,,"
  for (i = 0; i < 200000; i++) printf "2026-03-02T00:00:00.%06dZ,click,regular,direct,,\n", i
  print "2026-03-03T00:00:00Z,order,regular,,R,10000.00"
  print "2026-03-04T00:00:00Z,return,,,R,1000.00"
}' > direct.csv

"$PROGRAM" report --rules passing.json events.csv direct.csv > report
grep -Eq '^Total .*( +3,957,009\.99){3}$' report
grep -Eq '^search +30d( +9,000\.00){4}$' report

"$PROGRAM" order R --rules passing.json direct.csv > order
[ "$(grep -c ' passed to search$' order)" = 200000 ]

"$PROGRAM" statement --csv --rules passing.json direct.csv > statement
grep -Eq '^2026-03,search,0\.00(,10000\.00,1000\.00,9000\.00,){3}$' statement

# Ten years of spend, and an order that comes back a cent at a time, in 960 different weeks.
awk 'BEGIN {
  print "time,type,customer,channel,order,amount"
  for (i = 0; i < 100000; i++)
    printf "%d-%02d-%02d,spend,,channel %d,,1.00\n", 2020 + i % 10, 1 + int(i / 10) % 12, 1 + i % 28, i % 13
  for (i = 0; i < 1000; i++) printf "2026-03-01T00:00:00Z,click,drip,drip %d,,\n", i % 50
  print "2026-03-02T00:00:00Z,order,drip,,D,100.00"
  for (i = 0; i < 960; i++)
    printf "%d-%02d-%02dT12:00:00Z,return,,,D,0.01\n", 2027 + int(i / 48), 1 + int(i / 4) % 12, 1 + 7 * (i % 4)
}' > spend.csv

# The columns of spend and of each method's net, in cents. The nets have gained 100.00 less 9.60.
"$PROGRAM" statement --csv --by week --zone Europe/Berlin events.csv spend.csv > statement 2> warnings
sums=$(tr -d . < statement | awk -F, 'NR > 1 { s += $3; a += $6; b += $10; c += $14 }
  END { printf "%d %d %d %d", s, a, b, c }')
[ "$sums" = '10000000 394810039 394810039 394810039' ]
grep -q '"channel 12" has spend' warnings

# Many channels in the rules that no contact has, and many rows that run over lines.
awk 'BEGIN {
  printf "{\"channels\": {\"channel 0\": {}"
  for (i = 0; i < 20000; i++) printf ", \"unused %d\": {}", i
  print "}}"
}' > rules.json
awk 'BEGIN {
  print "time,type,customer,order,amount,currency,note"
  for (i = 0; i < 100000; i++) printf "2026-03-01T00:00:00Z,order,n%d,N%d,0,EUR,\"a\nb\"\n", i, i
}' > notes.csv

"$PROGRAM" report --rules rules.json events.csv notes.csv > report 2> warnings
grep -q "^Net revenue  *$net\$" report
grep -q 'found 100,*000 rows with a line break.* notes.csv:2$' warnings
[ "$(grep -c 'no contact has it' warnings)" = 20000 ]

# Very long labels, which finding the host mustn't go over again for each word or escape.
awk 'function click(second, piece) {
  printf "2026-03-02T00:00:0%dZ,click,ann,referral,", second
  for (i = 0; i < 200000; i++) printf "%s", piece
  print " paypal.com,,"
}
BEGIN {
  print "time,type,customer,channel,referrer,order,amount"
  count = split("1. ,Ad #2 ,%20,%,.,a@,/,http://a ", pieces, ",")
  for (k = 1; k <= count; k++) click(k, pieces[k])
  print "2026-03-03T00:00:00Z,order,ann,,,L,80.00"
}' > labels.csv

"$PROGRAM" order L labels.csv > order
[ "$(grep -c 'from a payment page$' order)" = 8 ]

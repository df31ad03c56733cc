#!/bin/sh
# Runs the built program on a request far larger than any real one: 100,000 parts, each with its own
# work, and a search shared by each pair of neighbors.
set -eu

cat > schedule.json <<'END'
{
  "hourly_rates": {"clerk": 60},
  "page_rates": {"paper": 0.10},
  "categories": {"other": {"pays_for": ["search", "copying"], "free_time": "2h", "free_pages": 100}}
}
END

awk 'BEGIN {
  parts = 100000
  print "{\"category\": \"other\", \"parts\": ["
  for (n = 0; n < parts; n++) {
    printf "%s{\"name\": \"p%d\", \"search\": {\"clerk\": \"1m\"},", n ? "," : "", n
    print "\"review\": {\"clerk\": \"1h\"}, \"pages\": {\"paper\": 10}}"
  }
  print "], \"shared_searches\": ["
  for (n = 1; n < parts; n++) {
    printf "%s{\"name\": \"s%d\", \"parts\": [\"p%d\", \"p%d\"],", (n > 1) ? "," : "", n, n - 1, n
    print "\"search\": {\"clerk\": \"2m\"}}"
  }
  print "]}"
}' > request.json

"$PROGRAM" schedule.json request.json > report

# That's 299,878 minutes at $1, and 999,900 pages at 10 cents. Each part alone saves $1 of each.
grep -qxF 'Fee: $399,868.00' report
[ "$(grep -c ' \$399,866\.00  \$2\.00$' report)" = 100000 ]

# Each search saves its own $2 and its two parts' $4.
[ "$(grep -c ' \$399,862\.00  \$6\.00  p[0-9]*; p[0-9]*$' report)" = 99999 ]

# Withdrawing the first two parts saves their own $4, and the $2 search that only they shared.
"$PROGRAM" schedule.json request.json --without p0 --without p1 > report
grep -qxF 'Fee: $399,862.00' report

# At a bulk price of 8 cents from just those 999,900 pages, they cost $19,998 less. Without any one
# part they're still billed as that many, so it saves only its $1 of search. The higher fee is then
# the one above.
sed 's/"page_rates"/"bulk_pages": {"paper": {"from": 999900, "price": 0.08}}, &/' schedule.json > bulk.json
"$PROGRAM" bulk.json request.json > report
grep -qxF 'Fee: $379,870.00' report
[ "$(grep -c ' \$379,869\.00 or \$399,866\.00  \$1\.00$' report)" = 100000 ]

# It's no slower if one part is in every search, or if every search has the same parts.
sed 's/"parts": \["p[0-9]*",/"parts": ["p0",/' request.json > hub.json
"$PROGRAM" schedule.json hub.json > report
[ "$(grep -c ' \$399,862\.00  \$6\.00  p0; p[0-9]*$' report)" = 99999 ]

sed 's/"parts": \["p[0-9]*", "p[0-9]*"/"parts": ["p0", "p1"/' request.json > same.json
"$PROGRAM" schedule.json same.json > report
[ "$(grep -c ' \$199,866\.00  \$200,002\.00  p0; p1$' report)" = 99999 ]

# One more search names every part, and then the first again.
awk '/^]}$/ {
  printf ",{\"name\": \"all\", \"search\": {}, \"parts\": ["
  for (n = 0; n < 100000; n++) printf "\"p%d\", ", n
  print "\"p0\"]}"
} { print }' request.json > repeated.json

status=0
"$PROGRAM" schedule.json repeated.json > report 2> errors || status=$?
[ "$status" = 1 ]
[ ! -s report ]
grep -qxF 'fee-check: repeated.json: the search "all" names "p0" twice' errors

# The last part is named as the first is, but for a space.
sed 's/"name": "p99999"/"name": " p0"/' request.json > respaced.json
status=0
"$PROGRAM" schedule.json respaced.json > report 2> errors || status=$?
[ "$status" = 1 ]
grep -qxF 'fee-check: respaced.json: two parts are named " p0"' errors

# Each search now has the same minute as both of its parts.
sed 's/"2m"/"1m"/' request.json > doubled.json
"$PROGRAM" schedule.json doubled.json > report
[ "$(grep -c '^Check: s[0-9]* may also be entered under each of its parts$' report)" = 99999 ]

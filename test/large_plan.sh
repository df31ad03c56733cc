#!/bin/sh
# Runs the built program on the largest plans: 20 parts that could be dropped, each with work at a
# dozen rates, and 20 shared searches. The parts are alike, so that few choices can be ruled out.
set -eu

awk 'BEGIN {
  printf "{\"categories\": {\"other\": {\"pays_for\": [\"search\", \"review\"]}}, \"hourly_rates\": {"
  for (n = 0; n < 12; n++) printf "%s\"r%d\": 60", n ? "," : "", n
  print "}}"
}' > schedule.json

# Each part costs $24, and shares a $12 search with the next one around a ring. The argument is how
# many more parts there are, at $1 each.
write_request() {
  awk -v extra="$1" 'BEGIN {
    for (n = 0; n < 12; n++) work = work sprintf("%s\"r%d\": \"1m\"", n ? "," : "", n)
    print "{\"category\": \"other\", \"parts\": ["
    for (n = 0; n < extra; n++) printf "{\"name\": \"k%d\", \"search\": {\"r0\": \"1m\"}},\n", n
    for (n = 0; n < 20; n++) {
      printf "%s{\"name\": \"p%d\", \"search\": {%s}, \"review\": {%s}}\n", n ? "," : "", n, work, work
    }
    print "], \"shared_searches\": ["
    for (n = 0; n < 20; n++) {
      printf "%s{\"name\": \"s%d\", \"parts\": [\"p%d\", \"p%d\"],", n ? "," : "", n, n, (n + 1) % 20
      printf "\"search\": {%s}}\n", work
    }
    print "]}"
  }' > request.json
}

# Ten neighbors need 11 searches, and any other ten need more. The first ten win the tie.
last_ten='p10 p11 p12 p13 p14 p15 p16 p17 p18 p19 '
dropped() { sed '1,/^Drop /d' report | awk '{ printf "%s ", $1 }'; }

write_request 0
"$PROGRAM" schedule.json request.json --budget 407.99 > report
grep -qxF 'Plan: $372.00 (parts kept: 10 of 20; worth kept: 10 of 20)' report
[ "$(dropped)" = "$last_ten" ]

# Kept parts have no limit.
write_request 20000
keep=$(awk 'BEGIN { for (n = 0; n < 20000; n++) print "--keep=k" n }')
"$PROGRAM" schedule.json request.json --budget 20407.99 $keep > report
grep -qxF 'Plan: $20,372.00 (parts kept: 20,010 of 20,020; worth kept: 20,010 of 20,020)' report
[ "$(dropped)" = "$last_ten" ]

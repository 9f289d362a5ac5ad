#!/bin/sh
set -e
# Runs 20,000 links, with 500 words on each page, through every command.

awk 'BEGIN {
  print "page,url,readers"
  for (i = 0; i < 20000; i++) printf "/p%d,https://h%d.example/%d,%d\n", i, i % 20, i, i
}' > citations.csv

# After day 1, host 0 is down, and all the pages of host 1 redirect to its home page.
crawl() {
  awk -v day="$1" 'BEGIN {
    for (w = 0; w < 500; w++) body = body " word" w % 200
    for (i = 0; i < 20000; i++) {
      host = i % 20
      printf "{\"url\":\"https://h%d.example/%d\",", host, i
      printf "\"fetched\":\"2026-01-0%dT00:00:00Z\",", day
      if (day > 1 && host == 0) print "\"error\":\"timeout\"}"
      else if (day > 1 && host == 1) print "\"status\":200,\"redirects\":[\"/\"],\"text\":\"Home\"}"
      else printf "\"status\":200,\"text\":\"topic%d%s\"}\n", i, body
    }
  }'
}

"$PROGRAM" cite citations.csv
crawl 1 | "$PROGRAM" check -
test "$("$PROGRAM" approve --new --by Ann | wc -l)" -eq 20000
crawl 2 | "$PROGRAM" check -
crawl 3 | "$PROGRAM" check - > out
grep -x '20,000 links: 2,000 condemned, 18,000 sound.' out
"$PROGRAM" report --top 2 > out
grep -x '1. h0.example (9,990,000 readers)' out
grep -x '2. https://h1.example/19981 (19,981 readers)' out
test "$("$PROGRAM" list condemned | wc -l)" -eq 2000
"$PROGRAM" show https://h1.example/1 | grep 'Collapsed: 1000 pages'

# Then every site blocks the crawler, and an editor vouches for them all.
blocked() {
  awk -v day="$1" '{
    printf "{\"url\":\"%s\",\"fetched\":\"2026-01-0%dT00:00:00Z\",\"status\":403}\n", $0, day
  }' urls
}

tail -n +2 citations.csv | cut -d, -f2 > urls
blocked 4 | "$PROGRAM" check - > out
blocked 5 | "$PROGRAM" check - > out
grep -x '20,000 links: 20,000 condemned.' out
test "$("$PROGRAM" vouch --by Ann --until 2026-01-06 $(cat urls) | wc -l)" -eq 20000
blocked 6 | "$PROGRAM" check - > out
grep -x '20,000 links: 20,000 vouched.' out
test "$("$PROGRAM" list vouched | wc -l)" -eq 20000
test "$("$PROGRAM" unvouch $(head -n 15000 urls) | wc -l)" -eq 15000
blocked 7 | "$PROGRAM" check - > out
grep -x '20,000 links: 15,000 condemned, 5,000 suspect.' out

# Then every page is unchanged. That clears the good links, but not those that had collapsed.
awk '{
  printf "{\"url\":\"%s\",\"fetched\":\"2026-01-08T00:00:00Z\",\"status\":304", $0
  print ($0 ~ /h1\.example/ ? ",\"redirects\":[\"/\"]}" : "}")
}' urls | "$PROGRAM" check - > out
grep -x 'Crawl: 20,000 recorded.' out
grep -x '20,000 links: 750 condemned, 250 suspect, 19,000 sound.' out

# Then the good links time out, and in the next crawl each answers before it times out again.
grep -v 'h1\.example' urls > good
awk '{
  printf "{\"url\":\"%s\",\"fetched\":\"2026-01-09T00:00:00Z\",\"error\":\"timeout\"}\n", $0
}' good | "$PROGRAM" check - > out
awk '{
  printf "{\"url\":\"%s\",\"fetched\":\"2026-01-10T00:00:00Z\",\"status\":304}\n", $0
  printf "{\"url\":\"%s\",\"fetched\":\"2026-01-10T01:00:00Z\",\"status\":200,", $0
  print "\"text\":\"Down for maintenance\"}"
  printf "{\"url\":\"%s\",\"fetched\":\"2026-01-10T02:00:00Z\",\"error\":\"timeout\"}\n", $0
}' good | "$PROGRAM" check - > out
grep -x '20,000 links: 750 condemned, 19,250 suspect.' out

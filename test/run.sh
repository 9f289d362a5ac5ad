#!/bin/sh
set -e
# Takes the built program, $PROGRAM, through the example in README.md.
example=$(dirname "$0")/../example

"$PROGRAM" cite "$example/citations.csv"
"$PROGRAM" check "$example/week1.jsonl"
"$PROGRAM" approve --new --by Ann
"$PROGRAM" check - < "$example/week2.jsonl" > out
grep -x 'Nothing to repair.' out
"$PROGRAM" check "$example/week3.jsonl" > out
diff "$example/week3.out" out

"$PROGRAM" show https://warmhomes.example/scheme > out
grep '^Words lost *insulation, pensioners' out
"$PROGRAM" approve --by Ann https://warmhomes.example/scheme
"$PROGRAM" report > out
grep -x '10 links: 8 condemned, 1 suspect, 1 sound.' out

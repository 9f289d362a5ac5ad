#!/bin/sh
set -e
# Runs the built program, $PROGRAM, in an empty folder.
printf 'page,url,readers\n/floods,https://a.example/flood,9000\n' > links.csv
test "$("$PROGRAM" cite links.csv)" = 'Watching 1 link.'

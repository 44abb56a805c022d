#!/bin/sh
# A report that couldn't be written must never look like a full one.
set -u
[ -w /dev/full ] || { echo "there's no /dev/full" > "$SKIP_FILE"; exit 0; }

# A short report is lost when it's flushed at the end, and a long one partway through.
for people in 1 20000; do
  echo "kind,subject_type,subject,target,from,until" > in.csv
  seq "$people" | sed 's/.*/grant,person,&,pay,,/' >> in.csv
  "$PROGRAM" in.csv > /dev/full 2> errors
  code=$?
  [ "$code" = 3 ] || { echo "expected exit code 3 for $people people, but got $code"; exit 1; }
  grep -q '^roles: the report is incomplete: ' errors || { cat errors; exit 1; }
done

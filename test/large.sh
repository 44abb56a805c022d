#!/bin/sh
# Runs the built program, $PROGRAM, on large inputs of awkward shapes whose answers are known.
set -eu

# Makes in.csv with an awk program, and writes the report to out and the warnings to warnings.
# A second argument adds to the header, and a third goes before it.
run() {
  awk 'function at(s) {
         return sprintf("2024-01-%02dT%02d:%02d:%02dZ", 1 + s / 86400, s / 3600 % 24, s / 60 % 60, s % 60)
       }
       BEGIN { print "'"${3-}"'kind,subject_type,subject,target,from,until'"${2-}"'"; '"$1"' }' > in.csv
  ask
}

# Runs the program on in.csv with these options. No run needs more than a few seconds of processor
# time, so one that takes 20 is stopped.
ask() {
  (ulimit -t 20; exec "$PROGRAM" "$@" in.csv) > out 2> warnings ||
    { echo "exit code $?"; tail warnings; exit 1; }
}

# Counts the lines that match in out, or in the file that's named third.
expect_lines() {
  found=$(grep -c -- "$2" "${3-out}" || true)
  [ "$found" = "$1" ] || { echo "expected $1 lines with '$2', but found $found"; exit 1; }
}

echo "a circle of 200,000 groups"
run 'n = 200000
     print "member,person,Ann,g0,2024-01-01,2024-02-01"
     for (i = 0; i < n; i++) print "member,group,g" i ",g" (i + 1) % n ",,"
     print "grant,group,g" n - 1 ",pay,,"'
expect_lines 1 '^"Ann" held "pay" from 2024-01-01 until 2024-02-01$'
expect_lines 200000 'is in group'

echo "500 groups that all contain each other, at different times"
run 'n = 500
     print "member,person,Ann,g0," at(100) "," at(200)
     for (i = 0; i < n; i++) for (j = 0; j < n; j++) {
       start = (i * 31 + j * 17) % 300
       print "member,group,g" i ",g" j "," at(start) "," at(start + 30)
     }
     print "grant,group,g" n - 1 ",pay,,"'
expect_lines 1 '^"Ann"'
expect_lines 1 '^"Ann" held "pay" from 2024-01-01T00:01:40Z until 2024-01-01T00:03:20Z$'

echo "100,000 shifts, listed backward, each cut in two by a denial"
run 'for (i = 99999; i >= 0; i--) {
       print "member,person,Ann,shift" i % 2 "," at(i * 10) "," at(i * 10 + 9)
       print "deny,person,Ann,pay," at(i * 10 + 3) "," at(i * 10 + 6)
     }
     print "member,group,shift0,on call,,\nmember,group,shift1,on call,,\ngrant,group,on call,pay,,"'
expect_lines 200000 '^"Ann" held'
expect_lines 100000 '^"Ann" was denied'

echo "50,000 shifts in a group that has 50,000 grants"
run 'for (i = 0; i < 50000; i++) {
       print "member,person,Ann,on call," at(i * 10) "," at(i * 10 + 6)
       print "grant,group,on call,pay," at(i * 10 + 3) "," at(i * 10 + 9)
     }'
expect_lines 50000 '^"Ann" held'

# How long the denials last changes nothing in the report, and mustn't change much in its time.
for kind in grant deny member; do
  echo "100,000 shifts in a group with 100,000 short $kind records, and 1,000 denials of other roles"
  for until in 'at(i * 10 + 1)' 'at(i * 10 + 500000)' '""'; do
    run 'kind = "'$kind'"
         if (kind != "grant") print "grant,group," (kind == "deny" ? "g" : "pay") ",pay,,"
         for (i = 0; i < 100000; i++) {
           print "member,person,Ann,g," at(i * 10) "," at(i * 10 + 6)
           print kind ",group,g,pay," at(i * 10 + 3) "," at(i * 10 + 9)
           if (i % 100 == 0) print "deny,group,g,x" i "," at(i * 10) "," '"$until"'
         }'
    expect_lines 100000 '^"Ann" held "pay"'
    if [ -f "$kind.out" ]; then cmp out "$kind.out"; else mv out "$kind.out"; fi
  done
done

echo "100,000 people in 1,000 teams"
run 'for (i = 0; i < 100000; i++) print "member,person,p" i ",team" i % 1000 ",2020-01-01,"
     for (i = 0; i < 1000; i++) print "member,group,team" i ",staff,,\ngrant,group,team" i ",role" i ",,"
     print "grant,group,staff,pay,,\ndeny,group,team7,pay,2022-01-01,2023-01-01"'
expect_lines 99900 'held "pay" from 2020-01-01 onward$'
expect_lines 100 'was denied "pay" from 2022-01-01 until 2023-01-01$'
expect_lines 100000 'held "role'

echo "questions about 10,000 of those people, and about 1,000 conflicts"
ask --role pay --from 2022-06-01 --until 2022-07-01 $(seq 10000 | sed 's/^/--person p/')
expect_lines 10000 '^"'
expect_lines 10 'was denied "pay" from 2022-06-01 until 2022-07-01$'
ask $(seq 0 999 | sed 's/^/--conflict pay role/')
expect_lines 100100 'held both "pay" and "role'

echo "100,000 conflicts in one interval that has 100,000 grants"
run 'for (i = 0; i < 100000; i++) {
       print "grant,person,Ann,pay," at(i * 10) "," at(i * 10 + 10)
       print "grant,person,Ann,vendor," at(i * 10) "," at(i * 10 + 5)
     }
     for (i = 1; i <= 500; i++) print "grant,person,Ann,role" i ",,"'
ask --conflict pay vendor
expect_lines 100000 '^"Ann" held both'
expect_lines 200000 '^  granted'

echo "500 conflicts with one of those roles, in a period of 20 seconds"
ask --from 2024-01-05 --until 2024-01-05T00:00:20Z $(seq 500 | sed 's/^/--conflict vendor role/')
expect_lines 1000 '^"Ann" held both'

echo "100,000 shifts in a group that's denied 500 other roles"
run 'for (i = 0; i < 100000; i++) print "member,person,Ann,temps," at(i * 10) "," at(i * 10 + 6)
     for (i = 0; i < 500; i++) print "deny,group,temps,role" i ",,\ngrant,person,Bo,role" i ",,"
     print "grant,group,temps,badge,,"'
expect_lines 100000 '^"Ann" held "badge"'
expect_lines 0 'denied'

echo "100,000 memberships with long notes, each between two groups that nothing else names"
run 'for (i = 0; i < 100000; i++) print "member,group,a" i ",b" i ",,,\"new member,\nsee above\""
     print "grant,person,Ann,pay,,,"' ',note'
expect_lines 1 '^"Ann" held "pay" at all times$'
expect_lines 100000 'group "a[0-9]*" has no members$' warnings
expect_lines 100000 'group "b[0-9]*" has no rules and is in no group$' warnings

echo "100,000 denials that start with #, each below a remark that opens a quote"
run 'for (i = 0; i < 100000; i++) print "# see,\"the list\n#" i ",deny,person,Ann,pay," at(i * 10) "," at(i * 10 + 5)
     print ",grant,person,Ann,pay,,"' '' '# Exported\nticket,'
expect_lines 100000 '^"Ann" was denied'
expect_lines 200001 'in.csv:200003: person "Ann" is granted'
expect_lines 0 . warnings

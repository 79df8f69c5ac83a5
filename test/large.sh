#!/bin/sh
# Runs ten years of a large facility through each command: 10 microscopes, each with 4 tests and
# 2 sessions a day. Once a month a lens breaks for a few days, and the last fault is never repaired.
set -eu

awk 'BEGIN {
  print "id,microscope,time,lamp,lens,filter,detector,result" > "tests.csv"
  print "id,microscope,time,lamp,lens,filter,detector" > "repairs.csv"
  print "id,microscope,owner,start,end,lamp,lens,filter,detector,pictures" > "sessions.csv"
  for (year = 2010; year < 2020; year++) for (month = 1; month <= 12; month++)
  for (day = 1; day <= 28; day++) for (scope = 0; scope < 10; scope++) {
    date = sprintf("%d-%02d-%02d", year, month, day)
    broken = day >= 26 ? month % 4 : -1
    for (n = 0; n < 4; n++)
      printf "T%d,m%d,%s 08:00,l%d,x%d,f%d,d%d,%s\n", ++tests, scope, date,
        n % 2, n, (n + day) % 4, int(n / 2), (n == broken ? "fail" : "pass") > "tests.csv"
    for (n = 0; n < 2; n++) {
      id = ++sessions
      printf "S%d,m%d,owner%d,%s 1%d:00,%s 1%d:30,l0,x%d,f0;f1,d1,%d-a.tif;%d-b.tif\n", id, scope,
        id % 199, date, n, date, n, (day + n) % 4, id, id > "sessions.csv"
    }
    if (day == 28 && date != "2019-12-28")
      printf "R%d,m%d,%s 18:00,,x%d,,\n", ++repairs, scope, date, broken > "repairs.csv"
  }
}'

expect_line() { grep -qxF -- "$1" out || { echo "expected the line '$1'"; head out; exit 1; }; }
add() { "$PROGRAM" add --tests tests.csv --repairs repairs.csv --sessions sessions.csv > out; }

add
expect_line 'Tests: 134400 new'
expect_line 'Failed tests, new or changed (3600):'
add
expect_line 'Sessions: 0 new, 67200 already saved'
[ "$(ls microscope-history/outbox | wc -l)" -eq 199 ]

# A lens last passes on day 25, and two sessions use it between then and its repair on day 28.
# The very last failure also leaves a filter unchecked, which adds two sessions on each microscope.
"$PROGRAM" status > out
expect_line 'Sessions in doubt (2420):'
"$PROGRAM" pictures > out
[ "$(wc -l < out)" -eq 4840 ]
"$PROGRAM" pictures $(seq -f '--owner owner%g' 0 198) | cmp - out
"$PROGRAM" session S1 > out
expect_line 'S1 is cleared.'

# Every test is then given a slide, which all the microscopes share for a day. Each slide passes in
# the same round as its failures, so nothing changes until the last one is found to have bleached.
awk -F, '{ print $0 "," (NR == 1 ? "slide" : "s" substr($3, 1, 10)) }' tests.csv > slides.csv
cat >> slides.csv <<END
bleached,m0,2019-12-29 08:00,l1,x1,f1,d0,fail,s2019-12-28
fresh,m0,2019-12-29 08:10,l1,x1,f1,d0,pass,s2019-12-29
END
"$PROGRAM" add --tests slides.csv --amend 2> out && exit 1
[ "$(grep -o 'slide s[0-9-]* (test ' out | wc -l)" -eq 3361 ]
"$PROGRAM" add --tests slides.csv --amend --new-parts > out
expect_line 'Tests: 2 new, 134400 amended'
expect_line 'Amended records (134400):'
[ "$(grep -c '^    slide: was -, now s20' out)" -eq 134400 ]
expect_line 'Slides not seen before (3361):'
"$PROGRAM" status > out
expect_line 'Sessions in doubt (2420):'
"$PROGRAM" slides > out
expect_line "$(printf 's2019-12-28\tbad\t2019-12-28 08:00')"
[ "$(grep -c good out)" -eq 3360 ]

# Every slide is then thrown out, and so is each microscope's spare lamp.
awk -F, 'NR == 1 { print "id,microscope,time,lamp,lens,filter,detector,slide,retire" }
  NR > 1 && !slides[$9]++ { print "bin-" $9 ",,2019-12-30 08:00,,,,," $9 ",yes" }
  NR > 1 && !scopes[$2]++ { print "bin-" $2 "," $2 ",2019-12-30 08:00,l1,,,,,yes" }
' slides.csv > retired.csv
"$PROGRAM" add --repairs retired.csv > out
expect_line 'Repairs: 3371 new'
expect_line 'Next tests (10):'
[ "$(grep -c '^  m[0-9]: lamp l0, lens x., filter f., detector d.$' out)" -eq 10 ]
"$PROGRAM" status > out
expect_line 'Sessions in doubt (2420):'
"$PROGRAM" slides > out
[ "$(grep -c retired out)" -eq 3361 ]

#!/bin/sh
# Runs the built program on a panel far larger than a kitchen's: 2,000 tasters in one long chain,
# 2,000 dishes and 16 qualities, which is the most that get the exact search for their order.
set -e

awk 'BEGIN {
  printf "taster,dish"
  for (q = 0; q < 16; q++) printf ",q%d", q
  print ""
  for (dish = 0; dish < 2000; dish++) {
    for (taster = dish; taster < dish + 3 && taster < 2000; taster++) {
      printf "t%d,d%d", taster, dish
      for (q = 0; q < 16; q++) printf ",%d", 1 + (dish * (q + 1)) % 7 + 2 * (taster % 2)
      print ""
    }
  }
}' > scores.csv
printf 'dish,q0\n*,5\n' > targets.csv

"$PROGRAM" scores.csv targets.csv -o charts.svg > report

# Every other taster gives two points more than the rest.
test "$(grep -c '^t[0-9]*[02468] .* -1\.00$' report)" = 1000
test "$(grep -c '^t[0-9]*[13579] .* +1\.00$' report)" = 1000
test "$(grep -c ' of 2000 in its group' report)" = 2000
test "$(grep -c "class='chart'" charts.svg)" = 2000

# Skipped columns change nothing.
awk 'NR == 1 { print "round," $0 ",comments"; next } { print NR "," $0 ",\"flat, thin\"" }' \
  scores.csv > noted.csv
"$PROGRAM" noted.csv targets.csv -o noted.svg --skip round --skip comments > noted
cmp report noted
cmp charts.svg noted.svg

# As 500 dishes of four trials each, they get the same numbers, and 1,500 comparisons.
awk -F, -v OFS=, 'NR == 1 { $2 = "dish,trial" }
  NR > 1 { n = substr($2, 2); $2 = "r" int(n / 4) ",d" n } 1' scores.csv > trials.csv
"$PROGRAM" trials.csv targets.csv -o trials.svg --trials trial > compared
head -n "$(wc -l < report)" compared | sed 's/^r[0-9]* (\(.*\))$/\1/' | cmp report -
test "$(grep -c ' against ' compared)" = 1500
test "$(grep -c "class='chart'" trials.svg)" = 3500

# A shortlist of them all has the report's dishes and mean gaps, and changes nothing else.
"$PROGRAM" trials.csv targets.csv -o short.svg --trials trial --shortlist 2000 > short
awk '/ · mean gap / { print name, $NF } { name = $0 }' compared > gaps
head -n "$(wc -l < compared)" short | cmp compared -
tail -n 2000 short | tr -s ' ' | cmp gaps -
cmp trials.svg short.svg

#!/bin/sh
# Runs a schedule far larger than any real one: 1,000 performers, 10,000 days and 100,000 scenes.
set -eu

awk 'BEGIN {
  print "base | London\nminimum gap | 10 | shoot days"
  for (number = 1; number <= 1000; number++) print "cast | " number " | Actor"
}' > rules

# Each performer works once every 100 days. The argument is who plays the very last scene.
schedule() {
  awk -v last="$1" 'BEGIN {
    print "off | 2027-01-01"
    for (scene = 0; scene < 100000; scene++) {
      if (scene % 10 == 0) print "day"
      print "scene | " scene " | 3/8 | " (scene == 99999 ? last : scene % 1000 + 1)
    }
  }'
}
schedule 1000 > before
schedule 1 > after

"$PROGRAM" rules before > out
grep -qxF 'Shoot days: 10000. Scenes: 100000. Pages: 37500.' out
[ "$(grep -c ' 100  *0  *0  *100  *37 4/8$' out)" = 1000 ]

"$PROGRAM" rules before after > out
[ "$(head -n 1 out)" = 'Must be told: 1 Actor, 1000 Actor' ]

# Everyone lives in Rome, so each work day brings two trips and two nights, and one week covers it.
awk 'BEGIN {
  print "base | London\nminimum gap | 10 | shoot days"
  print "per diem | London | 10\nfare | London | Rome | 0.50"
  for (number = 1; number <= 1000; number++) {
    print "cast | " number " | Actor | Rome\nrate | " number " | 100 | 250"
  }
}' > rules
has_row() { tr -s ' ' < out | grep -qxF -- "$1"; }

"$PROGRAM" --cost rules before > out
has_row 'Total 300000 25000000.00 200000 2000000.00 200000 100000.00 27100000.00'

"$PROGRAM" --cost rules before after > out
has_row '1 Actor 27100.00 27371.00 +250.00 +20.00 +1.00 +271.00'
has_row 'Total 27100000.00 27100000.00 0.00 0.00 0.00 0.00'

# Each gap has 97 free days. That meets the odd numbers' own gaps, and is a day short for the rest,
# who stay in London from their first scene to their last.
awk 'BEGIN {
  for (number = 1; number <= 1000; number++) {
    print "own gap | " number " | " (98 - number % 2) " | shoot days"
  }
}' >> rules

"$PROGRAM" --cost rules before > out
has_row '1 Actor 300 25000.00 200 2000.00 200 100.00 27100.00'
has_row '2 Actor 9903 353750.00 9902 99020.00 2 1.00 452771.00'

# One hold of 400,000 days off, half at home and half in Rome, for someone who's never available.
# It would be slow to look through the whole hold for each of its days.
printf 'base | London\nminimum gap | 1 | shoot days\ncast | 1 | Ann\n' > rules
echo 'unavailable | 1 | 2027-01-01..9999-12-31' >> rules
awk 'BEGIN {
  print "day | 2027-01-01\nscene | 1 | 1 | 1"
  for (day = 0; day < 400000; day++) print (day == 200000 ? "move | | Rome\noff" : "off")
  print "day\nscene | 2 | 1 | 1"
}' > hold

code=0
"$PROGRAM" rules hold > out || code=$?
[ "$code" = 1 ]
grep -qxF 'Clashes: 200004' out
[ "$(grep -c '^  1 Ann: day off in Rome on ' out)" = 200000 ]

# Her night is in Rome from the move until she finishes. Three weeks cover her four paid days.
echo 'rate | 1 | 9999999.99 | 9999999.99' >> rules
printf 'per diem | Rome | 9999999.99\nfare | Rome | London | 1\n' >> rules
code=0
"$PROGRAM" --cost rules hold > out || code=$?
[ "$code" = 1 ]
has_row '1 Ann 4 29999999.97 200002 2000019997999.98 2 2.00 2000049998001.95'

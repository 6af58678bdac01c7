#!/bin/sh
# Runs a schedule far larger than any real one: 1,000 performers, 10,000 days and 100,000 scenes.
set -eu

awk 'BEGIN {
  print "base | London\nminimum gap | 10 | shoot days"
  for (number = 1; number <= 1000; number++) print "cast | " number " | Actor"
}' > rules

# Each performer works once every 100 days. The argument is who plays the very last scene.
schedule() {
  awk -v last="$1" 'BEGIN {
    print "off | 2027-01-01"
    for (scene = 0; scene < 100000; scene++) {
      if (scene % 10 == 0) print "day"
      print "scene | " scene " | 3/8 | " (scene == 99999 ? last : scene % 1000 + 1)
    }
  }'
}
schedule 1000 > before
schedule 1 > after

"$PROGRAM" rules before > out
grep -qxF 'Shoot days: 10000. Scenes: 100000. Pages: 37500.' out
[ "$(grep -c ' 100  *0  *0  *100  *37 4/8$' out)" = 1000 ]

"$PROGRAM" rules before after > out
[ "$(head -n 1 out)" = 'Must be told: 1 Actor, 1000 Actor' ]

#!/bin/sh
# Runs plans that are far wider, longer and deeper than anyone would write by hand.
set -eu

# Rehearses the file `plan`, and checks the exit code and the report's last line.
expect_summary() {
  code=0
  "$PROGRAM" plan > out || code=$?
  summary=$(tail -n 1 out)
  if [ "$code" != "$1" ] || [ "$summary" != "$2" ]; then
    echo "expected $1 and '$2', but got $code and '$summary'"
    exit 1
  fi
}

# Checks how many of the report's lines match a pattern, so that none is cut from a long report.
expect_lines() {
  count=$(grep -c -- "$2" out || true)
  [ "$count" = "$1" ] || { echo "expected $1 lines with '$2', but got $count"; exit 1; }
}

# A thousand artworks are each crated and loaded.
awk 'BEGIN {
  print "condition cool\nsite store\nprovides cool\nrelease truck"
  print "vehicle truck in store\nprovides cool"
  for (i = 0; i < 1000; i++) print "admit anyone"
  print "leave store\nperson anna in truck"
  for (i = 0; i < 1000; i++) {
    print "crate c" i " in store\nadmit a" i "\nwait 1m\nenter truck"
    print "artwork a" i " in store\nneeds cool\nneeds anna within 2 walls\nenter c" i
  }
}' > plan
expect_summary 0 '2,001 moves, ending at 0:01: no breaches, nobody left waiting.'
expect_lines 1000 'move 2001 *in c[0-9]* in truck$'

# One artwork steps out of the cool for a moment, 60,000 times.
awk 'BEGIN {
  print "condition cool\nsite store\nprovides cool"
  for (i = 0; i < 60000; i++) print "release bust\nadmit bust"
  print "artwork bust in store\nneeds cool"
  for (i = 0; i < 60000; i++) print "wait 1m\nleave store\nenter store"
}' > plan
expect_summary 1 '120,000 moves, ending at 1000:00: 60,000 breaches, nobody left waiting.'
expect_lines 60000 '[0-9]  *bust leaves store$'
expect_lines 60000 '[0-9]  *outside$'
expect_lines 60000 'broken when bust leaves store$'
expect_lines 60000 'restored when bust enters store, a moment later$'

# 5,000 crates queue for a truck that has room for one.
awk 'BEGIN {
  print "vehicle truck\nadmit anyone"
  for (i = 0; i < 5000; i++) print "crate c" i "\nenter truck"
}' > plan
expect_summary 1 '1 move, ending at 0:00: no breaches, 4,999 left waiting.'
expect_lines 4999 'is stuck at `enter truck`'

# A condition reaches through 100,000 crates.
awk 'BEGIN {
  print "condition cool\nsite store\nprovides cool\nrelease c0\ncrate c0 in store\nleave store"
  for (i = 1; i < 100000; i++) print "crate c" i " in c" (i - 1)
  print "artwork ring in c99999\nneeds cool"
}' > plan
expect_summary 1 '1 move, ending at 0:00: 1 breach, nobody left waiting.'
grep -q 'move 1  broken when c0 leaves store' out

# Among 100,000 conditions, one has a second spelling.
awk 'BEGIN {
  for (i = 0; i < 100000; i++) print "condition damp" i
  print "site dock"
}' > plan
expect_summary 0 '0 moves, ending at 0:00: no breaches, nobody left waiting.'
echo 'condition Damp99999' >> plan
expect_summary 2 '' 2> err
grep -qx 'rehearse: line 100002: `Damp99999` .* `damp99999`, on line 100000' err

# 100,000 nested crates each hold the cool for a million days, and run out one after another.
awk 'BEGIN {
  print "condition cool\nsite store\nprovides cool\nrelease c0\ncrate c0 in store\nleave store"
  for (i = 1; i <= 100000; i++) print "crate c" i " in c" (i - 1) "\nholds cool for 1000000d"
  print "artwork ring in c100000\nneeds cool"
}' > plan
expect_summary 1 '1 move, ending at 0:00: 1 breach, nobody left waiting.'
expect_lines 1 ' 2400000000000:00  hold  broken when c100000 runs out of cool, and never restored$'

# A thousand crates wait in the yard for a minute longer than each of their reserves lasts.
awk 'BEGIN {
  print "condition cool\nsite store\nprovides cool"
  for (i = 0; i < 1000; i++) print "release anyone"
  print "vehicle truck\nprovides cool"
  for (i = 0; i < 1000; i++) print "admit anyone"
  for (i = 1; i <= 1000; i++) {
    print "crate c" i " in store\nholds cool for " i "m\nleave store\nwait " (i + 1) "m\nenter truck"
    print "artwork a" i " in c" i "\nneeds cool except 1m at a time"
  }
}' > plan
expect_summary 0 '2,000 moves, ending at 16:41: no breaches, nobody left waiting.'
expect_lines 1000 'hold  *broken when c[0-9]* runs out of cool$'
expect_lines 1000 '1m later (1m in all, allowed)$'

# One crate runs out 60,000 times, and the last of those lapses is one too many.
awk 'BEGIN {
  print "condition cool\nsite store\nprovides cool"
  for (i = 0; i < 60000; i++) print "release case\nadmit case"
  print "crate case in store\nholds cool for 1m"
  for (i = 0; i < 60000; i++) print "wait 1m\nleave store\nwait 2m\nenter store"
  print "artwork bust in case\nneeds cool except 59999m in all"
}' > plan
expect_summary 1 '120,000 moves, ending at 3000:00: 1 breach, nobody left waiting.'
expect_lines 60000 'broken when case runs out of cool$'
expect_lines 59999 ' in all, allowed)$'

# A courier keeps to a timetable of 60,000 hours, and is late for every second time in it.
awk 'BEGIN {
  print "site store"
  for (i = 0; i < 60000; i++) print "admit anna\nrelease anna"
  print "person anna"
  for (i = 0; i < 60000; i++) {
    print "wait until " i ":30\nenter store\nwait until " i ":00\nwait 5m\nleave store"
  }
}' > plan
expect_summary 1 \
  '120,000 moves, ending at 59999:35: no breaches, 60,000 missed times, nobody left waiting.'
expect_lines 60000 ':30  move [0-9]*  *anna enters store$'
expect_lines 60000 ':35  move [0-9]*  *anna leaves store$'
expect_lines 60000 '^  anna comes to `wait until \([0-9]*\):00` (line [0-9]*) at \1:30, 30m late$'

# 100,000 nested crates are each on a page of their own. Then each has its line misplaced.
awk 'BEGIN {
  print "\fsite store"
  for (i = 0; i < 100000; i++) print "\f\f  crate c" i " in store\n    blocks damp"
  print "condition damp"
}' > nest
cp nest plan
expect_summary 0 '0 moves, ending at 0:00: no breaches, nobody left waiting.'
sed 's/^    /  /' nest > plan
expect_summary 2 '' 2> err
[ "$(wc -l < err)" -eq 100000 ]
grep -q '^rehearse: line 200001: this line belongs to `c99999`' err

#!/bin/sh
# Runs plans that are far wider, longer and deeper than anyone would write by hand.
set -eu

# Rehearses the file `plan`, and checks the exit code and the report's last line.
expect_summary() {
  code=0
  "$PROGRAM" plan > out || code=$?
  summary=$(tail -n 1 out)
  if [ "$code" != "$1" ] || [ "$summary" != "$2" ]; then
    echo "expected $1 and '$2', but got $code and '$summary'"
    exit 1
  fi
}

# A thousand artworks are each crated and loaded.
awk 'BEGIN {
  print "condition cool\nsite store\nprovides cool\nrelease truck"
  print "vehicle truck in store\nprovides cool"
  for (i = 0; i < 1000; i++) print "admit anyone"
  print "leave store\nperson anna in truck"
  for (i = 0; i < 1000; i++) {
    print "crate c" i " in store\nadmit a" i "\nwait 1m\nenter truck"
    print "artwork a" i " in store\nneeds cool\nneeds anna within 2 walls\nenter c" i
  }
}' > plan
expect_summary 0 '2,001 moves, ending at 0:01: no breaches, nobody left waiting.'
[ "$(grep -c 'move 2001 *in c[0-9]* in truck$' out)" = 1000 ]

# One artwork steps out of the cool for a moment, 60,000 times.
awk 'BEGIN {
  print "condition cool\nsite store\nprovides cool"
  for (i = 0; i < 60000; i++) print "release bust\nadmit bust"
  print "artwork bust in store\nneeds cool"
  for (i = 0; i < 60000; i++) print "wait 1m\nleave store\nenter store"
}' > plan
expect_summary 1 '120,000 moves, ending at 1000:00: 60,000 breaches, nobody left waiting.'

# A condition reaches through 100,000 crates.
awk 'BEGIN {
  print "condition cool\nsite store\nprovides cool\nrelease c0\ncrate c0 in store\nleave store"
  for (i = 1; i < 100000; i++) print "crate c" i " in c" (i - 1)
  print "artwork ring in c99999\nneeds cool"
}' > plan
expect_summary 1 '1 move, ending at 0:00: 1 breach, nobody left waiting.'
grep -q 'move 1  broken when c0 leaves store' out

#!/bin/sh
# Revises a walk far larger than any printed one: 1,980 steps that wind over a town of 10,000
# corners, with 891 closures and a sight in each.
set -eu

awk 'BEGIN {
  for (y = 0; y < 100; y++) for (x = 0; x < 100; x++) print "corner", x "_" y, 50 * x, 50 * y
  for (n = 0; n < 100; n++) {
    row = "street Row " n ":"
    avenue = "street Avenue " n ":"
    for (m = 0; m < 100; m++) { row = row " " m "_" n; avenue = avenue " " n "_" m }
    print row
    print avenue
  }
  print "place Home: 0_0"
}' > map

# Each row is walked in 19 steps, and then the walk moves up to the next.
awk 'BEGIN {
  print "Total distance: 1 km. Start at Home.\n"
  for (y = 0; y < 99; y++) {
    side = y % 2 ? "right" : "left"
    for (n = 0; n < 19; n++) {
      x = y % 2 ? 95 - 5 * n - 2 : 5 * n + 2
      turn = n ? "Continue along" : y ? "Turn " (y % 2 ? "left" : "right") " into" : "Head east along"
      printf "%d. %s leafy Row %d for 250 m.", ++step, turn, y
      if ((n + y) % 2 == 0 && n > 0) {
        print "sight Statue " step ": " x "_" y >> "map"
        print "Row " y " between " (x - 1) "_" y " and " (x + 1) "_" y > "closures"
        printf " Statue %d is a story.", step
      }
      print ""
    }
    printf "%d. Turn %s into Avenue %d for 50 m.\n", ++step, side, y % 2 ? 0 : 95
  }
}' > walk

"$PROGRAM" revise walk map closures > out 2> err || { cat err; exit 1; }
test "$(grep -c 'is a story' out)" = 891
test "$(grep -c '^Closed: ' err)" = 891

# The legs add up to the total.
add_up() {
  sum=$(sed 's/\[[^]]*\]//g' out | grep -o 'for [0-9,]* m' | tr -d , | awk '{ sum += $2 } END { print sum }')
  test "$sum" = "$(awk '/^Total distance/ { printf "%.0f", $3 * 1000 }' out)"
}

add_up

# Its slip tells of every sight that's missed. The walk's figures are exact, so the totals agree.
"$PROGRAM" slip walk map closures > slip 2> err || { cat err; exit 1; }
test "$(grep -c '^Detour: .* Missed: Statue' slip)" = 891
test "$(tail -n 1 slip | tr -d ,)" = "Total distance: $sum m."

# With round figures, nothing else changes in either.
without_figures() { sed 's/[0-9][0-9,.]* k*m\b//g' "$1"; }
without_figures out > exact_out
without_figures slip > exact_slip
for metres in 30 100; do
  "$PROGRAM" revise walk map closures --round "$metres" > out 2> err || { cat err; exit 1; }
  add_up
  without_figures out | cmp - exact_out
  "$PROGRAM" slip walk map closures --round "$metres" > slip 2> err || { cat err; exit 1; }
  without_figures slip | cmp - exact_slip
done

# 2,000 steps up and down the first row, with 500 side trips whose turning points have to be found.
awk 'BEGIN {
  print "Start at Home.\n"
  split("Walk south for 55 m.|Return to Row 0.|Go back for 55 m.", back, "|")
  for (n = 0; n < 500; n++) {
    print ++step ". Head east along Row 0 for 100 m."
    print ++step ". Turn left into Avenue 2."
    print ++step ". " back[n % 3 + 1]
    print ++step ". Turn right into Row 0. Walk back to Home."
  }
}' > walk

"$PROGRAM" revise walk map closures > out 2> err || { cat err; exit 1; }
test "$(tail -n 1 out)" = "Total distance: 151,665 m."

# 2,000 steps round one block, whose turns are found by counts, by passed streets and by ends.
awk 'BEGIN {
  print "Start at Home.\n"
  for (n = 0; n < 250; n++) {
    print ++step ". " (n ? "At the end, turn left into" : "Head east along") " Row 0 for 100 m."
    print ++step ". Go straight on at the crossroads."
    print ++step ". Follow Row 0."
    print ++step ". Pass Avenue 3 and take the next left. Walk 100 m."
    print ++step ". At the second junction, turn left. Follow it to the end."
    print ++step ". Turn left for 50 m and go straight on."
    print ++step ". Follow Avenue 0 for 50 m."
    print ++step ". It is a story."
  }
}' > walk

echo 'Row 0 between 2_0 and 3_0' > closures
"$PROGRAM" revise walk map closures > out 2> err || { cat err; exit 1; }
test "$(grep -c '^Closed: ' err)" = 250
test "$(sed 's/\[[^]]*\]//g' out | grep -c 'crossroads\|Pass Avenue')" = 0
"$PROGRAM" slip walk map closures > slip 2> err || { cat err; exit 1; }
test "$(grep -c '^Skip the directions' slip)" = 250

# 5,000 stories that only give the total, and then a direction that isn't understood.
awk 'BEGIN {
  print "Total distance: 100 m. Start at Home.\n1. Head east along Row 0 for 100 m."
  for (n = 0; n < 5000; n++) print "This 100 m walk has led you along Row 0."
  print "2. Wander up Avenue 2 for 50 m."
}' > walk

code=0
"$PROGRAM" revise walk map closures > out 2> err || code=$?
test "$code" = 1
test ! -s out
grep -qF 'walk:5003: "Wander up Avenue 2 for 50 m."' err

# One street in the shape of a ladder, which has more ways along it than could ever be listed.
awk 'BEGIN {
  for (n = 0; n < 2000; n++) {
    print "corner top" n, 50 * n, 0
    print "corner foot" n, 50 * n, -50
    print "street Row 0: top" n " foot" n
    if (n) print "street Row 0: top" (n - 1) " top" n "\nstreet Row 0: foot" (n - 1) " foot" n
  }
  print "place Home: top0"
}' > map

printf 'Start at Home.\n1. Head east along Row 0 for 100 m.\n' > walk
echo 'Row 0 between top0 and top1999' > closures
code=0
"$PROGRAM" revise walk map closures > out 2> err || code=$?
test "$code" = 2
test ! -s out
grep -qF 'closures:1: Row 0 has two ways' err

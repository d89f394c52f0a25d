#!/bin/sh
# Imports a piece far longer than a real one, then one that's played the most times allowed, and
# then one that's full of ties.
set -e

printf '%s 0 9\n' 'C3 131' 'G3 196' 'C5 523' 'D5 587' 'E5 659' 'G5 784' > bells
printf '%s\n' 'reach right C5 C6 stretch 9 travel 30' 'reach feet C3 C4 stretch 12 travel 15' \
  'voice 1 right melody' 'voice 5 feet' > player

# Writes $1 measures of 16 notes, which are played $2 times.
piece() {
  awk -v measures="$1" -v times="$2" '
  function note(step, octave, duration, voice, staff) {
    printf "<note><pitch><step>%s</step><octave>%d</octave></pitch>", step, octave
    printf "<duration>%d</duration><voice>%d</voice><staff>%d</staff></note>\n", duration, voice, staff
  }
  BEGIN {
    print "<score-partwise><part>"
    for (m = 1; m <= measures; m++) {
      print "<measure number=\"" m "\"><attributes><divisions>3</divisions></attributes>"
      print "<sound tempo=\"" 90 + m % 30 "\"/>"
      print "<direction><direction-type><dynamics><f/></dynamics></direction-type></direction>"
      for (i = 0; i < 12; i++) note(substr("CDEG", 1 + (i + m) % 4, 1), 5, 1, 1, 1)
      print "<backup><duration>12</duration></backup>"
      for (i = 0; i < 4; i++) note(substr("CG", 1 + i % 2, 1), 3, 3, 5, 2)
      if (m == measures) print "<barline><repeat direction=\"backward\" times=\"" times "\"/></barline>"
      print "</measure>"
    }
    print "</part></score-partwise>"
  }'
}

piece 6250 1 > long
"$PROGRAM" bells player --import long --out score
"$PROGRAM" bells score > report
grep -q '^100,000 notes in 6,250 bars' report
test "$(grep -c ' f right melody$' score)" = 75000

piece 150 99 > repeated
"$PROGRAM" bells player --import repeated > score
"$PROGRAM" bells score > report
grep -q '^237,600 notes in 14,850 bars' report
grep -qx 'bar 14850 beats 4 tempo 90 measure 150' score

# A chain of 100,000 tied notes in one measure. It leads into itself, so only the first is struck.
awk 'BEGIN {
  print "<score-partwise><part><measure number=\"1\"><sound tempo=\"60\"/>"
  print "<attributes><divisions>100</divisions></attributes>"
  for (i = 0; i < 100000; i++) {
    printf "<note><pitch><step>C</step><octave>5</octave></pitch><duration>1</duration>"
    print "<tie type=\"stop\"/><tie type=\"start\"/></note>"
  }
  print "<barline><repeat direction=\"backward\" times=\"99\"/></barline>"
  print "</measure></part></score-partwise>"
}' > tied
"$PROGRAM" bells player --import tied > score
test "$(grep -c '^bar ' score)" = 99
test "$(grep '^[0-9]' score)" = '1 C5 mf right melody'

#!/bin/sh
# Runs the built program on the largest of carillons, with a score far longer than a real one.
set -e

names='split("C C# D Eb E F F# G G# A Bb B", names, " ")'
name='function name(key) { return names[key % 12 + 1] (int(key / 12) - 1) }'

# 77 bells, with 40 overtones each.
awk "$name BEGIN { $names"'
  for (key = 43; key < 120; key++)
    for (i = 1; i <= 40; i++) {
      ratio = 0.25 + i * 0.24
      print name(key), 440 * 2 ^ ((key - 69) / 12) * ratio, 90 - i, 50 * 2 ^ ((43 - key) / 18) / i
    }
}' > bells

# 100,000 notes in 6,250 bars, which is about four hours of music.
awk "$name"' function below(n) { seed = seed * 16807 % 2147483647; return seed % n }
BEGIN { '"$names"'
  seed = 1
  print "reach right C6 B8 stretch 5 travel 60"
  print "reach left C4 B6 stretch 5 travel 40"
  print "reach feet G2 B4 stretch 12 travel 30"
  for (bar = 1; bar <= 6250; bar++) {
    print "bar", bar, "beats 4 tempo", 90 + below(30)
    for (beat = 1; beat < 5; beat += 0.5) print beat, name(84 + below(16)), "f right melody"
    for (beat = 1; beat < 5; beat++) {
      print beat, name(60 + below(12)), "mp left"
      print beat, name(43 + below(16)), "mf feet"
    }
  }
}' > score

"$PROGRAM" bells score --changes 1000 --out gentler > report
grep -q '^100,000 notes in 6,250 bars' report
test "$(grep -c ' saves ' report)" = 1000
test "$(grep -c '# ' gentler)" = 1000

# The melody and the bars are on the same lines, letter for letter, and no beat has moved.
grep -nE 'melody|^bar' score > kept_before
grep -nE 'melody|^bar' gentler > kept_after
cmp kept_before kept_after
cut -d ' ' -f 1 score > beats_before
sed 's/^# omitted: //' gentler | cut -d ' ' -f 1 > beats_after
cmp beats_before beats_after

# Measured afresh, the saved score has the lower total that was promised.
"$PROGRAM" bells gentler --changes 0 > second_report
written=$(sed -n 's/.*Total roughness: \([0-9.]*\) .*/\1/p' report)
promised=$(sed -n 's/.*the total is \([0-9.]*\) .*/\1/p' report)
grep -qF "Total roughness: $promised points" second_report
awk "BEGIN { exit !($promised < $written) }"

# With every change in a long passage, the lines around it are as written, and it has the roughness
# that was promised. The whole piece gains too.
"$PROGRAM" bells score --from 101 --to 6200 --changes 100000 --out gentler > report
grep -q '^97,600 notes in bars 101 to 6200' report
test "$(grep -c ' saves ' report)" -gt 10000
outside='$1 == "bar" { bar = $2 } bar < 101 || bar > 6200'
awk "$outside" score > kept_before
awk "$outside" gentler > kept_after
cmp kept_before kept_after

promised=$(sed -n 's/.*the roughness there is \([0-9.]*\) .*/\1/p' report)
"$PROGRAM" bells gentler --from 101 --to 6200 --changes 0 > second_report
grep -qF "Roughness there: $promised points" second_report
"$PROGRAM" bells gentler --changes 0 > second_report
revised=$(sed -n 's/.*Total roughness: \([0-9.]*\) .*/\1/p' second_report)
awk "BEGIN { exit !($revised < $written) }"

#!/bin/sh
# Writes the load that the program is tuned on, as the files bells and score in this folder.
# README.md has the two commands to time.
set -e

common='
function name(key) { return names[key % 12 + 1] (int(key / 12) - 1) }
function below(n) { seed = seed * 16807 % 2147483647; return seed % n }
function scatter(size) { return size * (below(2001) / 1000 - 1) }
BEGIN { split("C C# D Eb E F F# G G# A Bb B", names, " "); seed = '"${1:-1}"' }'

# 77 bells, with 40 overtones each. The lowest hum rings for 45 seconds.
awk "$common"'
BEGIN {
  split("0.5 1 1.2 1.5 2 2.5 2.61 2.67 3 3.3", ratios, " ")
  split("80 82 86 72 88 74 70 69 81 68", levels, " ")
  split("1 0.42 0.36 0.14 0.19 0.11 0.1 0.1 0.09 0.08", decays, " ")
  split("hum prime tierce quint nominal", labels, " ")
  for (key = 43; key < 120; key++)
    for (i = 1; i <= 40; i++) {
      ratio = i <= 10 ? ratios[i] : 3.3 + (i - 10) * 0.27 + scatter(0.1)
      level = i <= 10 ? levels[i] : 76 - (i - 10) * 0.6
      decay = i <= 10 ? decays[i] : 0.27 / ratio
      printf "%s %.2f %.1f %.3f %s\n", name(key),
        440 * 2 ^ ((key - 69) / 12) * ratio * (1 + scatter(0.002)),
        level - (key - 43) * 0.1 + scatter(3),
        45 * 2 ^ ((43 - key) / 20) * decay * (1 + scatter(i == 1 ? 0.02 : 0.15)), labels[i]
    }
}' > bells

# About 42,000 notes in 3,000 bars, with a new key and tempo every 200 bars.
awk "$common"'
function key_of(degree) { return tonic + 12 * int(degree / 7) + scale[degree % 7 + 1] }
BEGIN {
  split("0 2 4 5 7 9 11", scale, " ")
  split("1 2 3 4,1 1.5 2 2.5 3 3.5 4 4.5,1 2.5 3 4 4.5,1 1.75 2 3 3.25 3.5 3.75 4," \
    "1 1.3333 1.6667 2 3 4 4.5,1 2 2.5 3", rhythms, ",")
  split("p mp mf f", dynamics, " ")
  print "reach right C5 B8 stretch 5 travel 60"
  print "reach left C3 C7 stretch 9 travel 40"
  print "reach feet G2 C5 stretch 12 travel 20"
  tune = 25
  for (bar = 1; bar <= 3000; bar++) {
    if (bar % 200 == 1) {
      tonic = 43 + below(12)
      print "bar", bar, "beats 4 tempo", 60 + below(73)
    } else print "bar", bar
    count = split(rhythms[below(6) + 1], beats, " ")
    for (i = 1; i <= count; i++) {
      tune += below(5) - 2
      tune = tune < 21 ? 22 : tune > 36 ? 35 : tune
      print beats[i], name(key_of(tune)), dynamics[below(2) + 3], "right melody"
    }
    root = below(7)
    for (beat = 1; beat <= 4; beat++) {
      degree = 8 + root + 2 * below(3)
      print beat, name(key_of(degree)), dynamics[below(3) + 1], "left"
      if (below(2)) print beat, name(key_of(degree + 2)), dynamics[below(3) + 1], "left"
    }
    print 1, name(key_of(root)), dynamics[below(3) + 2], "feet"
    print 3, name(key_of((root + 4) % 7)), dynamics[below(3) + 2], "feet"
  }
}' > score

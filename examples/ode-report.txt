61 notes in 8 bars. Total roughness: 13797.89 points, 223.73 of them after the last bar.

Roughest bars
         written  revised  █ remains  ░ removed
  bar 3  3016.77  1428.35  ███████████████████░░░░░░░░░░░░░░░░░░░░░
  bar 6  2323.70   904.60  ████████████░░░░░░░░░░░░░░░░░░░
  bar 5  2284.11   923.15  ████████████░░░░░░░░░░░░░░░░░░
  bar 7  1740.36  1133.82  ███████████████░░░░░░░░
  bar 4  1503.56   688.35  █████████░░░░░░░░░░░

Bells responsible
  bar 3  10.8%  E3 with G3                tierce 196 Hz against tierce 233 Hz
          8.8%  E3 with F3                tierce 196 Hz against tierce 207 Hz
          6.4%  F3 with G3                tierce 207 Hz against tierce 233 Hz
  bar 6  10.7%  F3 with A3                tierce 207 Hz against prime 220 Hz
          7.9%  F3 with G#3               tierce 207 Hz against tierce 247 Hz
          7.8%  F3 with itself            prime 175 Hz against tierce 207 Hz
  bar 5  13.0%  C3 with G3                nominal 262 Hz against tierce 233 Hz
         13.0%  C3 with E3                hum 65 Hz against hum 82 Hz
         11.4%  E3 with G3                hum 82 Hz against hum 98 Hz
  bar 7  13.4%  F3 (from bar 6) with G3   hum 87 Hz against hum 98 Hz
          6.8%  G3 with C5                tierce 233 Hz against hum 262 Hz
          5.7%  G3 with G#3 (from bar 6)  tierce 233 Hz against tierce 247 Hz
  bar 4  10.0%  F3 (from bar 3) with G3   hum 87 Hz against hum 98 Hz
          7.1%  G3 with C4                hum 98 Hz against hum 131 Hz
          6.4%  E3 (from bar 3) with G3   hum 82 Hz against hum 98 Hz

Suggestions
  bar 3  beat 1  line 30  shift E3 up to E4        saves  1163.93
  bar 3  beat 1  line 31  shift G3 up to G4        saves   704.10
  bar 3  beat 3  line 33  shift F3 up to F4        saves   655.97
  bar 3  beat 3  line 34  shift A3 up to A4        saves   660.66
  bar 4  beat 1  line 40  shift G3 up to G4        saves   571.75
  bar 5  beat 1  line 49  soften C3 from mf to mp  saves   566.85
  bar 5  beat 1  line 50  omit E3                  saves  1140.19
  bar 6  beat 1  line 59  shift F3 up to F4        saves   840.78
  bar 6  beat 1  line 60  shift A3 up to A4        saves   574.55
  bar 6  beat 3  line 62  shift G#3 up to G#4      saves   598.67

With all of them, the total is 7714.83 points, which is 44.1% less.
Take any that you like: each keeps at least half of its saving, whichever others you take.

61 notes in 8 bars. Total roughness: 13797.89 points, 223.73 of them after the last bar.

Roughest bars
  bar 3  3016.77  ████████████████████████████████████████
  bar 6  2323.70  ███████████████████████████████
  bar 5  2284.11  ███████████████████████████████
  bar 7  1740.36  ████████████████████████
  bar 4  1503.56  ████████████████████

Bells responsible
  bar 3  11%  E3 with G3                tierce 196 Hz against tierce 233 Hz
          9%  E3 with F3                tierce 196 Hz against tierce 207 Hz
          6%  F3 with G3                tierce 207 Hz against tierce 233 Hz
  bar 6  11%  F3 with A3                tierce 207 Hz against prime 220 Hz
          8%  F3 with G#3               tierce 207 Hz against tierce 247 Hz
          8%  F3 with itself            prime 175 Hz against tierce 207 Hz
  bar 5  13%  C3 with G3                nominal 262 Hz against tierce 233 Hz
         13%  C3 with E3                hum 65 Hz against hum 82 Hz
         11%  E3 with G3                hum 82 Hz against hum 98 Hz
  bar 7  13%  F3 (from bar 6) with G3   hum 87 Hz against hum 98 Hz
          7%  G3 with C5                tierce 233 Hz against hum 262 Hz
          6%  G3 with G#3 (from bar 6)  tierce 233 Hz against tierce 247 Hz
  bar 4  10%  F3 (from bar 3) with G3   hum 87 Hz against hum 98 Hz
          7%  G3 with C4                hum 98 Hz against hum 131 Hz
          6%  E3 (from bar 3) with G3   hum 82 Hz against hum 98 Hz

61 notes in 8 bars. Total roughness: 13797.89 points, 223.73 of them after the last bar.

Roughest bars
  bar 3  3016.77  ████████████████████████████████████████
  bar 6  2323.70  ███████████████████████████████
  bar 5  2284.11  ███████████████████████████████
  bar 7  1740.36  ████████████████████████
  bar 4  1503.56  ████████████████████

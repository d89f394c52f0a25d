# The opening of the Ode to Joy, voiced too thickly, as if for a piano.
reach right G4 C6 stretch 5 travel 30
reach left  C3 G5 stretch 7 travel 30
reach feet  C3 G4 stretch 12 travel 15

bar 1 beats 4 tempo 96
1   E5 f  right melody
2   E5 f  right melody
3   F5 f  right melody
4   G5 f  right melody
1   C3 mf feet
1   G3 mp left
3   E4 mp left

bar 2
1   G5 f  right melody
2   F5 f  right melody
3   E5 f  right melody
4   D5 f  right melody
1   G3 mf feet
1   B3 mf left
1   D4 mf left
3   F3 mf feet

bar 3
1   C5 f  right melody
2   C5 f  right melody
3   D5 f  right melody
4   E5 f  right melody
1   E3 f  feet
1   G3 mf left
1   C4 mf left
3   F3 mf feet
3   A3 mf left

bar 4
1   E5 f  right melody
2.5 D5 mf right melody
3   D5 f  right melody
1   G3 mf feet
1   C4 mp left
3   B3 mp left

bar 5
1   E5 f  right melody
2   E5 f  right melody
3   F5 f  right melody
4   G5 f  right melody
1   C3 mf feet
1   E3 mf left
1   G3 mf left
3   Bb3 mf left

bar 6
1   G5 f  right melody
2   F5 f  right melody
3   E5 f  right melody
4   D5 f  right melody
1   F3 f  feet
1   A3 mf left
3   F3 mf feet
3   G#3 mf left

bar 7 tempo 84
1   C5 f  right melody
2   C5 f  right melody
3   D5 f  right melody
4   E5 f  right melody
1   G3 mf feet
1   E4 mp left
3   G3 mp feet
3   F4 mp left

bar 8 tempo 66
1   D5 f  right melody
2.5 C5 mf right melody
3   C5 f  right melody
1   G3 mp feet
1   B3 mp left
3   C3 mf feet
3   E4 p  left

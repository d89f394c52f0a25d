reach right G4 C6 stretch 9 travel 30
reach left C4 G5 stretch 7 travel 30
reach feet C3 G4 stretch 12 travel 15
bar 1 beats 1 tempo 96 measure 0
1 G4 mf right melody
bar 2 beats 3 tempo 96 measure 1
1 C3 mf feet
1 C5 mf right melody
1.3333 D5 mf right melody
1.6667 E5 mf right melody
2 Gb4 mf left
2 F5 mf right melody
3 G3 mf feet
3 A#4 mf left
3.5 E5 mf right melody
bar 3 beats 2 tempo 72.5 measure 2
1 C3 mf feet
1 C5 mf right melody

reach right G4 C6 stretch 9 travel 30
reach left C4 G5 stretch 7 travel 30
reach feet C3 G4 stretch 12 travel 15
bar 1 beats 3 tempo 60 measure 1
1 E4 mf left
1 C5 mf right melody
2 D5 mf right melody
3 G4 mf left
bar 2 beats 3 tempo 60 measure 2
2 E5 mf right melody
3 F5 mf right melody
bar 3 beats 3 tempo 60 measure 3
1 C4 mf left
1 G5 mf right melody
2 C5 mf right melody
bar 4 beats 3 tempo 60 measure 4
1 E5 mf right melody

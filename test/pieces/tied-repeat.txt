reach right G4 C6 stretch 9 travel 30
reach left C4 G5 stretch 7 travel 30
reach feet C3 G4 stretch 12 travel 15
bar 1 beats 1 tempo 60 measure 1
1 C5 mf right melody
bar 2 beats 2 tempo 60 measure 2
2 D5 mf right melody
bar 3 beats 2 tempo 60 measure 3
2 E5 mf right melody
bar 4 beats 2 tempo 60 measure 2
1 C5 mf right melody
2 D5 mf right melody
bar 5 beats 2 tempo 60 measure 4
2 G5 mf right melody

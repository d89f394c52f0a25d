reach right G4 C6 stretch 9 travel 30
reach left C4 G5 stretch 7 travel 30
reach feet C3 G4 stretch 12 travel 15
bar 1 beats 4 tempo 60 measure 1
1 C3 mf feet
1 C5 mf right melody
2 G4 mf left
2 E5 mf right melody
3 C4 mf left
3 C5 mf right
3 G5 mf right melody
bar 2 beats 4 tempo 60 measure 2
1 B4 mf right
4 C5 mf right melody

reach right G4 C6 stretch 9 travel 30
reach left C4 G5 stretch 7 travel 30
reach feet C3 G4 stretch 12 travel 15
bar 1 beats 2 tempo 100 measure 1
1 G4 mf right melody
bar 2 beats 2 tempo 100 measure 2
1 C5 mf right melody
bar 3 beats 2 tempo 90 measure 3
1 D5 p right melody
bar 4 beats 2 tempo 100 measure 2
1 C5 mf right melody
bar 5 beats 2 tempo 90 measure 3
1 D5 p right melody
bar 6 beats 2 tempo 100 measure 2
1 C5 mf right melody
bar 7 beats 2 tempo 100 measure 4
1 E5 mf right melody
bar 8 beats 2 tempo 100 measure 5
1 F5 mf right melody
bar 9 beats 2 tempo 100 measure 5
1 F5 mf right melody
bar 10 beats 2 tempo 100 measure 5
1 F5 mf right melody
bar 11 beats 2 tempo 100 measure 6
1 C5 mf right melody

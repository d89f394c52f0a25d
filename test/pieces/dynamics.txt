reach right G4 C6 stretch 9 travel 30
reach left C4 G5 stretch 7 travel 30
reach feet C3 G4 stretch 12 travel 15
bar 1 beats 4 tempo 80 measure 1
1 C3 mf feet
1 C5 mf right melody
2 G3 pp feet
2 D5 f right melody
3 F3 pp feet
3 E5 f right melody
4 G3 ff feet
4 F5 ff right melody
bar 2 beats 2 tempo 80 measure 2
1 G3 ff feet
1 E5 ff right melody
2 C3 mp feet
2 C5 mp right melody

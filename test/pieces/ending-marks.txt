reach right G4 C6 stretch 9 travel 30
reach left C4 G5 stretch 7 travel 30
reach feet C3 G4 stretch 12 travel 15
bar 1 beats 1 tempo 60 measure 1
1 C5 f right melody
bar 2 beats 1 tempo 30 measure 2
1 D5 pp right melody
bar 3 beats 1 tempo 60 measure 1
1 C5 f right melody
bar 4 beats 2 tempo 60 measure 3
1 E5 f right melody
2 F5 mp right melody
bar 5 beats 1 tempo 60 measure 4
1 G5 mp right melody
bar 6 beats 1 tempo 40 measure 5
1 D5 ff right melody
bar 7 beats 1 tempo 60 measure 4
1 G5 mp right melody
bar 8 beats 1 tempo 60 measure 6
1 C5 mp right melody

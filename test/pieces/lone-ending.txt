reach right A4 C6 stretch 5 travel 30
bar 1 beats 2 tempo 60 measure 1
1 C5 mf right melody
bar 2 beats 2 tempo 60 measure 2
1 E5 mf right melody
bar 3 beats 2 tempo 60 measure 1
1 C5 mf right melody
bar 4 beats 2 tempo 60 measure 3
1 A4 mf right melody

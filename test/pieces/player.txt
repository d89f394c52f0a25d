# My reach, and who plays what.
reach right G4 C6 stretch 9 travel 30
reach left  C4 G5 stretch 7 travel 30  # the weaker hand
reach feet  C3 G4 stretch 12 travel 15

voice 1 right melody
voice 2 left
voice 5 feet

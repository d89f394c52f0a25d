reach right G4 C6 stretch 5 travel 30
reach feet  C3 G4 stretch 12 travel 15
voice 1 right melody
voice 5 feet

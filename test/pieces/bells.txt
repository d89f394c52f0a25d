C3 130.8 80 8 prime
F3 174.6 80 8 prime
G3 196.0 80 8 prime
C4 261.6 80 8 prime
E4 329.6 80 8 prime
F#4 370.0 80 8 prime
G4 392.0 80 8 prime
A4 440.0 80 8 prime
Bb4 466.2 80 8 prime
B4 493.9 80 8 prime
C5 523.3 80 8 prime
D5 587.3 80 8 prime
E5 659.3 80 8 prime
F5 698.5 80 8 prime
G5 784.0 80 8 prime

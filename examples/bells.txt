# A made-up carillon of 35 minor-third bells, from C3 to C6, with no C#3 or Eb3.
# note  Hz      dB    decay  overtone
C3       65.4   81.5   41.13  hum
C3      130.9   83.3   17.29  prime
C3      156.0   86.1   15.92  tierce
C3      196.3   72.2    5.62  quint
C3      261.7   88.4    7.92  nominal
C3      392.3   81.2    4.01  twelfth
C3      541.8   77.4    2.02  double octave
D3       73.3   79.4   41.46  hum
D3      146.9   82.3   16.60  prime
D3      174.4   85.6   13.04  tierce
D3      220.1   70.7    5.89  quint
D3      294.1   86.7    7.43  nominal
D3      439.9   80.9    3.75  twelfth
D3      608.6   76.6    1.90  double octave
E3       82.3   79.6   33.26  hum
E3      164.6   83.9   13.62  prime
E3      196.4   86.6   12.28  tierce
E3      246.7   70.0    4.84  quint
E3      330.0   87.2    7.01  nominal
E3      493.1   82.6    3.07  twelfth
E3      681.1   78.5    1.72  double octave
F3       87.0   79.2   31.52  hum
F3      174.8   82.3   15.15  prime
F3      207.4   85.5   11.91  tierce
F3      262.1   71.0    4.36  quint
F3      348.8   85.0    7.47  nominal
F3      521.9   78.5    2.79  twelfth
F3      722.1   79.5    1.81  double octave
F#3      92.2   81.1   33.68  hum
F#3     185.1   81.0   12.96  prime
F#3     219.8   86.0   11.56  tierce
F#3     277.9   69.6    4.15  quint
F#3     370.4   87.0    6.95  nominal
F#3     552.6   81.4    2.72  twelfth
F#3     767.3   76.7    1.55  double octave
G3       98.1   79.7   29.48  hum
G3      195.9   81.1   12.04  prime
G3      232.7   85.6   12.50  tierce
G3      294.4   70.5    4.66  quint
G3      390.3   88.2    6.29  nominal
G3      586.1   81.6    2.58  twelfth
G3      810.5   77.0    1.70  double octave
G#3     103.9   78.4   27.47  hum
G#3     207.6   82.1   11.99  prime
G#3     247.0   87.4   10.13  tierce
G#3     312.7   70.1    4.30  quint
G#3     416.0   86.3    6.55  nominal
G#3     619.8   78.9    2.86  twelfth
G#3     859.0   76.4    1.43  double octave
A3      110.3   77.7   31.57  hum
A3      219.7   82.5   12.95  prime
A3      261.1   83.8   10.53  tierce
A3      329.5   67.9    3.89  quint
A3      441.7   85.0    5.32  nominal
A3      660.7   79.7    2.71  twelfth
A3      914.1   76.8    1.35  double octave
Bb3     116.8   78.7   25.48  hum
Bb3     233.4   82.2   11.90  prime
Bb3     277.1   82.7    9.49  tierce
Bb3     351.0   69.0    3.53  quint
Bb3     466.4   85.7    5.93  nominal
Bb3     697.4   78.0    2.54  twelfth
Bb3     965.8   75.5    1.44  double octave
B3      123.3   80.6   28.29  hum
B3      246.4   81.0   10.20  prime
B3      294.3   85.1    9.63  tierce
B3      371.0   67.8    3.48  quint
B3      492.9   87.1    5.39  nominal
B3      740.8   79.9    2.57  twelfth
B3     1024.2   76.4    1.31  double octave
C4      130.9   77.8   24.38  hum
C4      260.5   80.8    9.94  prime
C4      311.6   85.5    9.98  tierce
C4      391.7   68.5    3.86  quint
C4      523.3   85.2    5.54  nominal
C4      782.6   80.4    2.47  twelfth
C4     1080.2   76.4    1.20  double octave
C#4     138.7   78.0   22.99  hum
C#4     276.7   80.4   10.47  prime
C#4     330.3   83.5    8.02  tierce
C#4     415.4   69.6    3.45  quint
C#4     554.1   84.3    4.52  nominal
C#4     828.9   81.3    2.16  twelfth
C#4    1148.1   72.5    1.27  double octave
D4      146.7   77.0   22.85  hum
D4      294.2   79.6   10.79  prime
D4      348.8   86.1    9.03  tierce
D4      439.9   67.5    3.08  quint
D4      587.5   84.3    4.90  nominal
D4      878.5   79.5    1.98  twelfth
D4     1216.2   74.6    1.28  double octave
Eb4     155.3   78.9   22.10  hum
Eb4     311.0   79.7    9.38  prime
Eb4     370.3   83.8    8.46  tierce
Eb4     466.4   68.7    2.89  quint
Eb4     624.9   85.3    4.86  nominal
Eb4     931.2   77.3    2.24  twelfth
Eb4    1289.7   76.1    1.14  double octave
E4      164.2   76.7   23.01  hum
E4      329.9   79.7    9.47  prime
E4      391.4   82.3    8.06  tierce
E4      494.8   67.1    3.32  quint
E4      658.0   85.6    4.72  nominal
E4      985.2   78.0    1.86  twelfth
E4     1363.1   76.0    1.20  double octave
F4      174.9   77.0   20.58  hum
F4      349.4   78.9    8.66  prime
F4      415.7   83.7    7.62  tierce
F4      523.4   66.3    2.86  quint
F4      700.1   84.2    3.91  nominal
F4     1048.6   79.7    2.07  twelfth
F4     1448.8   73.9    1.01  double octave
F#4     185.2   77.8   19.04  hum
F#4     371.2   78.5    8.94  prime
F#4     440.3   84.0    6.97  tierce
F#4     555.5   67.2    2.99  quint
F#4     739.3   83.3    4.40  nominal
F#4    1106.1   79.6    1.69  twelfth
F#4    1532.3   74.5    0.97  double octave
G4      196.1   77.4   21.26  hum
G4      391.6   81.2    8.46  prime
G4      465.9   81.8    7.60  tierce
G4      589.2   66.1    2.74  quint
G4      783.2   82.7    3.91  nominal
G4     1170.9   78.2    1.86  twelfth
G4     1621.8   74.2    0.90  double octave
G#4     207.8   76.5   18.18  hum
G#4     414.7   77.2    7.54  prime
G#4     493.1   83.7    6.06  tierce
G#4     623.1   66.9    2.84  quint
G#4     831.1   84.5    3.98  nominal
G#4    1242.5   77.3    1.69  twelfth
G#4    1714.7   74.2    0.87  double octave
A4      220.6   73.8   18.58  hum
A4      441.6   77.7    7.31  prime
A4      524.1   81.3    6.53  tierce
A4      661.2   67.7    2.70  quint
A4      879.3   85.2    3.85  nominal
A4     1315.1   77.6    1.65  twelfth
A4     1821.4   75.8    0.92  double octave
Bb4     232.8   78.6   17.56  hum
Bb4     465.4   80.2    7.76  prime
Bb4     555.8   81.3    6.36  tierce
Bb4     698.7   65.3    2.41  quint
Bb4     933.8   83.5    3.14  nominal
Bb4    1393.2   76.5    1.56  twelfth
Bb4    1927.8   73.2    0.81  double octave
B4      247.6   77.2   17.79  hum
B4      493.7   77.9    7.57  prime
B4      587.8   81.3    5.33  tierce
B4      741.8   65.2    2.36  quint
B4      990.5   83.6    2.98  nominal
B4     1475.3   77.5    1.44  twelfth
B4     2049.2   72.3    0.87  double octave
C5      261.5   77.1   16.12  hum
C5      524.2   78.4    7.26  prime
C5      622.2   80.2    5.45  tierce
C5      784.0   64.6    2.30  quint
C5     1045.5   83.4    2.85  nominal
C5     1569.3   75.7    1.36  twelfth
C5     2166.4   72.2    0.81  double octave
C#5     277.4   75.3   15.52  hum
C#5     554.3   79.2    5.77  prime
C#5     659.1   82.8    5.91  tierce
C#5     833.2   67.2    1.95  quint
C#5    1109.9   82.9    2.78  nominal
C#5    1659.1   79.3    1.41  twelfth
C#5    2298.7   72.3    0.70  double octave
D5      293.4   76.7   15.98  hum
D5      587.7   78.4    6.53  prime
D5      700.8   83.6    5.02  tierce
D5      878.9   65.2    2.20  quint
D5     1178.2   83.7    2.72  nominal
D5     1756.0   76.6    1.38  twelfth
D5     2432.7   73.4    0.66  double octave
Eb5     310.9   76.4   15.32  hum
Eb5     621.5   77.0    6.44  prime
Eb5     740.3   82.2    5.49  tierce
Eb5     935.7   65.1    2.14  quint
Eb5    1248.9   83.4    2.91  nominal
Eb5    1857.5   74.9    1.16  twelfth
Eb5    2576.9   73.1    0.70  double octave
E5      328.9   75.0   13.04  hum
E5      659.2   75.5    5.92  prime
E5      784.6   81.5    4.56  tierce
E5      989.0   66.7    1.76  quint
E5     1317.0   81.8    2.61  nominal
E5     1969.0   74.1    1.13  twelfth
E5     2721.6   74.7    0.63  double octave
F5      349.6   75.3   13.71  hum
F5      698.1   74.9    5.40  prime
F5      831.7   81.4    4.84  tierce
F5     1046.9   65.5    1.76  quint
F5     1394.7   82.4    2.55  nominal
F5     2089.0   76.4    1.22  twelfth
F5     2891.0   71.2    0.59  double octave
F#5     369.8   76.2   13.34  hum
F#5     736.6   77.3    5.22  prime
F#5     880.7   82.3    4.54  tierce
F#5    1107.5   64.1    1.57  quint
F#5    1475.7   82.7    2.29  nominal
F#5    2214.9   76.2    1.06  twelfth
F#5    3059.3   72.3    0.63  double octave
G5      392.3   75.6   12.28  hum
G5      780.7   76.1    5.42  prime
G5      932.1   81.7    4.30  tierce
G5     1174.1   64.5    1.78  quint
G5     1569.0   82.9    2.19  nominal
G5     2348.2   74.9    1.17  twelfth
G5     3251.2   73.0    0.60  double octave
G#5     416.6   75.2   12.24  hum
G#5     833.6   77.8    5.06  prime
G#5     985.9   79.8    3.91  tierce
G#5    1248.2   65.0    1.71  quint
G#5    1662.0   82.7    2.18  nominal
G#5    2479.6   73.2    1.10  twelfth
G#5    3437.3   72.6    0.51  double octave
A5      438.5   74.0   11.69  hum
A5      881.5   76.9    4.21  prime
A5     1042.8   81.4    3.77  tierce
A5     1323.2   62.3    1.63  quint
A5     1762.0   83.5    2.37  nominal
A5     2631.9   75.4    0.89  twelfth
A5     3641.2   72.6    0.54  double octave
Bb5     467.1   75.0   10.85  hum
Bb5     931.0   75.3    4.45  prime
Bb5    1108.3   79.9    3.73  tierce
Bb5    1399.2   64.6    1.55  quint
Bb5    1863.3   82.0    2.01  nominal
Bb5    2785.6   74.9    0.97  twelfth
Bb5    3874.9   72.3    0.49  double octave
B5      494.0   72.8    9.93  hum
B5      987.2   76.9    4.45  prime
B5     1172.0   79.8    3.45  tierce
B5     1480.5   63.6    1.41  quint
B5     1973.0   80.0    2.05  nominal
B5     2950.4   74.7    0.99  twelfth
B5     4084.8   69.5    0.55  double octave
C6      522.5   74.1    9.30  hum
C6     1045.9   76.6    3.92  prime
C6     1244.9   80.9    3.34  tierce
C6     1567.0   64.9    1.30  quint
C6     2097.2   79.4    1.87  nominal
C6     3130.8   74.3    0.80  twelfth
C6     4334.5   70.8    0.44  double octave

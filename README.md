# Carillon Clash Finder

Tower bells ring on after they're struck, and their overtones can clash with chords played seconds
later. This command finds those muddy moments in a carillon arrangement. It compares every ringing
overtone with every other, charts the roughest bars, and names the bells responsible. Then it suggests
accompanying notes to soften, omit or shift by an octave, and it leaves your melody alone.

## Finding the clashes in a score
You give it two text files: [your bells' measurements](#the-bells-file) and [your score](#the-score).
The folder `examples` has one of each, for a made-up carillon. Run these from the project's top folder.

    stet build -o tmp/clash
    tmp/clash examples/bells.txt examples/ode.txt --bars 2 --changes 3 --out tmp/gentler.txt

The second command saves a copy of the score with the suggestions taken, and prints this report.

    61 notes in 8 bars. Total roughness: 13797.89 points, 223.73 of them after the last bar.

    Roughest bars
             written  revised  █ remains  ░ removed
      bar 3  3016.77  2197.58  █████████████████████████████░░░░░░░░░░░
      bar 6  2323.70  1932.06  ██████████████████████████░░░░░

    Bells responsible
      bar 3  10.8%  E3 with G3      tierce 196 Hz against tierce 233 Hz
              8.8%  E3 with F3      tierce 196 Hz against tierce 207 Hz
              6.4%  F3 with G3      tierce 207 Hz against tierce 233 Hz
      bar 6  10.7%  F3 with A3      tierce 207 Hz against prime 220 Hz
              7.9%  F3 with G#3     tierce 207 Hz against tierce 247 Hz
              7.8%  F3 with itself  prime 175 Hz against tierce 207 Hz

    Suggestions
      bar 3  beat 1  line 30  shift E3 up to E4        saves  1163.93
      bar 5  beat 1  line 49  soften C3 from mf to mp  saves   566.85
      bar 5  beat 1  line 50  omit E3                  saves  1140.19

    With all of them, the total is 11049.98 points, which is 19.9% less.
    Take any that you like: each keeps at least half of its saving, whichever others you take.

The figures are [points of roughness](#how-roughness-is-measured), so lower is gentler. The chart shows
each bar as you wrote it, and with every suggestion taken. Each suggestion gives its note's line in the
score, and what it saves if you take no other. With no options, the report is
[a little longer](examples/ode-report.txt).

### The bells file
Each line is one overtone. It gives the bell, the frequency in Hz, the level in dB just after a
mezzo-forte strike, the seconds that it takes to fall by 60 dB, and a name if you like.

    C4  130.8  79  26.0  hum
    C4  311.1  85   9.3  tierce
    E4  329.6  80   9.1  prime

C4 is middle C. Levels can be on any scale that all the bells share. Check them, since one that's far
too high hides the roughness. Here and in the score, a word that begins with `#` starts a comment.

### The score
A score says how far you can reach, and then lists each bar and its notes.

    reach left C3 G5 stretch 7 travel 30
    bar 1 beats 4 tempo 96
    1    C4 mp left
    2.5  E4 f  left melody
    bar 2

- **`reach`** names a hand or a foot, as you like, and gives its lowest and highest keys. `stretch`
  is the widest interval that it can strike at once, in semitones. `travel` is how many semitones
  further it can get for each second between two notes.
- **`bar`** starts a bar. Number them in order, and include empty ones. `beats` and `tempo`, in beats
  a minute, last until they're changed. `measure 12a` gives that one bar its name in your sheet
  music, which is a word of up to 16 printable ASCII characters. The bar's rows in the report then
  begin `bar 9 (measure 12a)`.
- **A note** has a beat, a bell, a dynamic, the limb that plays it, and `melody` if it mustn't change.
  Beats count from 1 and have up to four decimal places, as in 1.3333. The dynamics are `pp`, `p`,
  `mp`, `mf`, `f` and `ff`, 4 dB apart. A bar's notes can come in any order.

### Options
| Option | What it does |
|-|-|
| `--bars N` | It charts the N roughest bars. The default is 5. |
| `--changes N` | It suggests at most N changes. The default is 10. |
| `--only KIND` | It suggests only `soften`, `shift` or `omit`. You can give it more than once. |
| `--out FILE` | It saves a copy of the score with every suggestion taken, but never over an input. |
| `--from N`, `--to N` | They aim the report at [one passage](#working-on-one-passage). |
| `--import PIECE` | It prints [a score made from a MusicXML file](#importing-musicxml), and no report. |

The command exits with 1 for a mistake in a file, and with 2 for a wrong option or a file that can't be
read or written.

## What's proved, and what's tested
What's proved holds for every input, and what's tested was tried on generated and handmade pieces. In
short, it's proved that the suggestions leave your melody and your timing alone, and keep to your bells
and your stated reach. That they make the piece less rough is only tested. The proofs about suggestions
start from the score and the bells once they've been read, and hold whichever suggestions you take.

**Your melody and your timing stay as written. This is proved.** No melody note is changed or omitted.
Every other note that's played keeps its onset and its limb, moves by an octave or not at all, and is
at most one step softer and never louder. If you name a passage, the bars that are found for it have
the numbers that you gave, and it's checked for every change that its note is struck within them.

**Every suggestion is within your stated reach. This is proved.** Each softened or shifted note is a
bell of the instrument, and is within its limb's range. The limb can stretch or travel between it and
each of its other notes, and its key isn't struck twice at once. Notes that stay as you wrote them may
still be out of reach, and nothing warns of that.

**Each suggestion makes the piece less rough, and keeps half of its saving. This is only tested.** The
tests compare each suggestion, under the worst selection of the others, with a plain sum over every
pair of overtones. What's proved is less: by the command's own figures, each one saves at least 0.01
points, in your passage and in the whole piece. That's checked for every change, and one that fails is
turned away. It isn't proved that those figures are right, or that no good change is turned away.

**The chart and the bells responsible are right. This is only tested.** They're compared with the same
plain sum, for whole pieces and for passages, as written and as revised. The generated bells cover all
that the files allow, and show that the shortcuts for speed change no answer by more than rounding.

**The saved score has the suggestions, and no other change. This is mostly proved.** It has the same
lines in the same order. A line with no suggestion is as you wrote it, apart from its line ending and
any byte order mark. An omitted note's line strikes nothing, and a shifted or softened note's differs
only in its bell or its dynamic, its spacing and its comment. It's only tested that each note is traced
to the right line, that a bell's name reads back as that bell, that an omitted note is kept as a
comment, and that the command accepts the saved score.

**Your files are read as you meant them. This is mostly only tested.** It's proved that a note's line,
or a voice's, is read as melody just when its last word before any comment is `melody`. But most lines
of a long score take a shortcut, which is only tested. It's also proved that no score puts an index or
a sum out of range in `src/score_file.stet`. That nothing else crashes is only tested.

**An imported score has the notes of your piece. This is only tested,** against a score that's worked
out from the plain rules. These steps of it are proved:
- The command accepts the imported score, with the same bells. That's checked on every import.
- If the repeats are accepted, the order of playing has every measure at least once.
- A note that has been read is silent only if it has a `tie` stop, and its key has a `tie` start in the
  bar before or on a struck note of its own bar. It's only tested that the right bar is looked at, and
  that the start comes earlier.
- A struck note keeps its key, and is melody just when it was read as its chord's highest in a melody
  voice. A key that's written twice on one beat is struck once, and as melody if either is.

Everything else is only tested, including the choice among the allowed changes, the printing of the
report, the writing of the file and what an import refuses.

## Working on one passage
    tmp/clash examples/bells.txt examples/ode.txt --from 3 --to 4 --changes 3

These are bar numbers, not measure names, and both are included. Leave one out for the first bar or
the last. Here is part of what that prints.

    15 notes in bars 3 to 4. Roughness there: 4520.32 points.

    Suggestions
      bar 3  beat 1  line 30  shift E3 up to E4  saves  999.96
      bar 3  beat 1  line 31  shift G3 up to G4  saves  619.05
      bar 3  beat 1  line 32  omit C4            saves  685.57

    With all of them, the roughness there is 2550.07 points, which is 43.6% less.

Only those bars are charted, only their notes get suggestions, and a saving is what the change takes
off those bars. Each suggestion still makes the whole piece less rough too, whichever others you take.
`--out` saves the whole score. The command exits with 2 if the score lacks a bar that you name, or if
`--from` is after `--to`.

## Importing MusicXML
If your arrangement is in a notation program, export it as MusicXML, and the command can make the score
from that.

    tmp/clash examples/bells.txt examples/player.txt --import examples/chime.musicxml

The player's file takes the score's place. It has only comments, `reach` lines, and at most one line
for each of the piece's voices, which names its limb and comes after that limb's reach.

    reach right G4 C6 stretch 5 travel 30
    reach feet  C3 G4 stretch 12 travel 15
    voice 1 right melody
    voice 5 feet

[That piece](examples/chime.musicxml) is one repeated measure, and this is its score. `--out FILE`
saves it instead, never over an input. With any other option, the command exits with 2.

    reach right G4 C6 stretch 5 travel 30
    reach feet C3 G4 stretch 12 travel 15
    bar 1 beats 2 tempo 96 measure 1
    1 C3 f feet
    1 E5 f right melody
    2.5 Bb4 f right melody
    bar 2 beats 2 tempo 96 measure 1
    1 C3 f feet
    1 E5 f right melody
    2.5 Bb4 f right melody

These are the rules by which a piece becomes a score.
- **Notes.** A beat is a quarter note, and a bar is as long as its longest voice. Beats and tempos
  are rounded half up to four places. Keys are as `pitch` gives them, with no transposing. Rests and
  cue notes aren't struck. `voice` and `staff` are 1 by default.
- **Ties.** A note with a `tie` stop is silent if some voice's last earlier note of that key has a
  `tie` start, and is in the same bar or the one played just before. Grace and cue notes don't count.
  Otherwise it's struck, so a measure's passes may differ. `tied` and `time-only` are ignored.
- **Melody.** In a melody voice, only each chord's highest note is melody, even if it's tied over. A
  key that's written twice on one beat is struck once: as melody if either is, and else as the first.
- **Marks.** A `sound` gives the tempo. Dynamics start at mf. One on staff 1 sets every staff, and one
  on another sets only that staff, and wins at the same moment. ppp or softer is pp, and fff or louder
  is ff. Marks carry on in written order, but every ending starts from those that were written before
  its section's first ending. After the endings, they carry on from the last pass: from its ending, or
  from before the endings if it has none.
- **Left out** are grace notes, ornaments, arpeggio signs, hairpins and other dynamics, such as sfz.
  Standard error names each measure that has any.
- **Ignored without a warning** are metronome marks, `forward-repeat`, measure-repeat signs, fermatas,
  glissandos and words like "rit."
- **Repeats** are played out. A section runs to its backward sign from its forward sign, or else from
  the end of the previous section and its endings, or from the start. It's played `times` times (2 by
  default), or once for each number of its endings. If it has just one ending, it's then played once
  more without it. A measure has the same tempo and dynamics each time. An ending needs its stop, or
  it takes in the measures after it.

A piece that can't be imported is refused with exit code 1. The message names the file, and any line or
measure at fault, and nothing is printed or saved. NOTES.md has the finer points.
- The file has to be well-formed, uncompressed, partwise MusicXML with one part. So export `.musicxml`,
  and not `.mxl`. UTF-8, UTF-16 and declared encodings such as Latin-1 are read. UTF-16 needs a
  byte order mark.
- A DOCTYPE is passed over, so the entities that it declares are refused. So are elements that are
  nested more than 256 deep, and numbers of more than 5,000 digits.
- A struck note's voice needs a line in the player's file, and no note can be between two keys.
- The first measure needs a tempo, and the tempo can't change inside a measure.
- Da capo, dal segno and coda jumps are refused. A direction's `words` are read both singly and joined
  in order. They're a jump if da capo, dal segno, to coda, DC or DS stands anywhere in them, with no
  letter just before or after it. Case is ignored, and so are dots and every kind of space within it.
  So "m.d. solo" and "soft chords" import, and "D. S. Miller" is refused. A jump in any other words is
  missed, without a warning, unless a `sound` marks it too.
- Repeats can't be nested, endings have to number each pass once, and there can be at most 99 passes.
- Whatever a typed score is refused for is refused here too, such as a missing bell or an empty measure.

## How roughness is measured
Two overtones are as rough as Sethares's fit of the Plomp-Levelt curve says, times both amplitudes.
That's integrated exactly, from the first strike until the bells are silent. Two overtones as loud as
the instrument's loudest, at their worst spacing, make about 100 points a second.

## Speed
The sums run in SIMD loops, on all cores. They pass over overtones that are too far apart, or have
faded too far, to add more than rounding would lose, and bars that can't be rough enough to chart.

`slow/load.sh` writes the load that it's tuned on: 77 bells of 40 overtones each, and 42,000 notes
in 3,000 bars.

    stet build -o tmp/clash && cd tmp && ../slow/load.sh
    time ./clash bells score > report
    time ./clash bells score --bars 3000 --changes 100000 --out gentler > report

| On four cores with AVX-512 | Default options | Every bar and change |
|-|-|-|
| That load | 13 ms, 17 MB | 48 ms, 25 MB |
| The 100,000 notes of `test/large.sh` | 48 ms, 28 MB | 135 ms, 38 MB |
| The example | 2 ms, 4 MB | 2 ms, 4 MB |

Without AVX-512 it takes up to 60% longer. Memory grows with the notes, and with the number of bells
times the number of overtones. Importing the 100,000 notes of `test/large_import.sh`, which are 13 MB
of MusicXML, takes 0.3 s and 190 MB. A measure with ties is worked out again for each measure that
leads into it, so one of 100,000 tied notes that's repeated with 99 endings takes 3 s and 650 MB.

A short passage takes less time than the whole piece, and a very long one up to twice as much. Asking
for over 200 changes costs more if thousands of notes ring past the passage's end. With every overtone
of the load's bells ringing for 1,000 s, every change in 9,000 notes takes 38 s.

The tests check that memory grows no faster than a bell's overtones, the bars or the notes, and
`test/load.sh` checks that the load's reports and revised score are byte for byte what they were before
tuning.

## Changing the program
NOTES.md has the rules that must always hold, and the finer ones that this page leaves out. Each file in
`src` opens with what it's for, and `main.stet` is the place to start. A change has to pass
`stet prove --thorough`, and then `stet test --thorough --scripts`.

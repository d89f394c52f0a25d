# Carillon Clash Finder

Tower bells ring on after they're struck, and their overtones can clash with chords played seconds
later. This command compares every ringing overtone with every other, charts the roughest bars, names
the bells responsible, and suggests accompanying notes to soften, omit or shift by an octave.

    stet build -o tmp/clash
    tmp/clash examples/bells.txt examples/ode.txt --out tmp/gentler.txt

Here is part of [what that prints](examples/ode-report.txt). The example's bells are made up.

    Roughest bars
             written  revised  █ remains  ░ removed
      bar 3  3016.77  1428.35  ███████████████████░░░░░░░░░░░░░░░░░░░░░
      bar 7  1740.36  1133.82  ███████████████░░░░░░░░

    Bells responsible
      bar 3  10.8%  E3 with G3                tierce 196 Hz against tierce 233 Hz
      bar 7  13.4%  F3 (from bar 6) with G3   hum 87 Hz against hum 98 Hz

    Suggestions
      bar 3  beat 1  line 30  shift E3 up to E4        saves  1163.93
      bar 5  beat 1  line 49  soften C3 from mf to mp  saves   566.85
      bar 5  beat 1  line 50  omit E3                  saves  1140.19

Take any of the suggestions. Each is within reach and keeps at least half of its saving, whichever
others you take.

| Option | |
|-|-|
| `--bars N` | Chart the N roughest bars (5 by default). |
| `--changes N` | Suggest at most N changes (10 by default). |
| `--from N`, `--to N` | Aim the report at [one passage](#working-on-one-passage). |
| `--only KIND` | Suggest only `soften`, `shift` or `omit`. It can be repeated. |
| `--out FILE` | Save a copy of the score with every suggestion taken. It never overwrites an input. |
| `--import PIECE` | Print [a score made from a MusicXML file](#importing-musicxml), and no report. |

It exits with 1 for a mistake in a file, and with 2 for a wrong option or a file that can't be read
or written.

## Working on one passage
    tmp/clash examples/bells.txt examples/ode.txt --from 3 --to 4 --changes 3

These are bar numbers, not measure names, and both are included. Leave one out for the first bar or
the last. Here is part of what that prints.

    15 notes in bars 3 to 4. Roughness there: 4520.32 points.

    Suggestions
      bar 3  beat 1  line 30  shift E3 up to E4  saves  999.96
      bar 3  beat 1  line 31  shift G3 up to G4  saves  619.05
      bar 3  beat 1  line 32  omit C4            saves  685.57

    With all of them, the roughness there is 2550.07 points, which is 43.6% less.

Only those bars are charted, only their notes get suggestions, and a saving is what the change takes
off those bars. Each suggestion still makes the whole piece less rough too, whichever others you take.
`--out` saves the whole score. A bar that the score lacks, or `--from` after `--to`, exits with 2.

## The bells file
Each line is one overtone: its bell, its frequency in Hz, its level in dB just after a mezzo-forte
strike, the seconds that it takes to fall by 60 dB, and a name if you like. Levels can be on any
scale that all the bells share. C4 is middle C. In every file but a piece, a word that begins with `#` starts a
comment. Check your levels, since one that's far too high hides the roughness.

    C4  130.8  79  26.0  hum
    C4  311.1  85   9.3  tierce
    E4  329.6  80   9.1  prime

## The score
    reach left C3 G5 stretch 7 travel 30
    bar 1 beats 4 tempo 96
    1    C4 mp left
    2.5  E4 f  left melody
    bar 2

- **`reach`** names a hand or a foot, as you like, and gives its lowest and highest keys. `stretch`
  is the widest interval that it can strike at once, in semitones. `travel` is how many semitones
  further it can get for each second between two notes.
- **`bar`** starts a bar. Number them in order, and include empty ones. `beats` and `tempo`, in beats
  a minute, last until they're changed. `measure 12a` gives that one bar its name in your sheet
  music, which is a word of up to 16 printable ASCII characters. The bar's rows in the report then
  begin `bar 9 (measure 12a)`.
- **A note** has a beat, a bell, a dynamic, the limb that plays it, and `melody` if it mustn't change.
  Beats count from 1 and have up to four decimal places, as in 1.3333. The dynamics are `pp`, `p`,
  `mp`, `mf`, `f` and `ff`, 4 dB apart. A bar's notes can come in any order.

## Importing MusicXML
    tmp/clash examples/bells.txt examples/player.txt --import examples/chime.musicxml

The player's file takes the score's place. It has only comments, `reach` lines, and at most one line
for each of the piece's voices, which names its limb and comes after that limb's reach.

    reach right G4 C6 stretch 5 travel 30
    reach feet  C3 G4 stretch 12 travel 15
    voice 1 right melody
    voice 5 feet

[That piece](examples/chime.musicxml) is one repeated measure, and this is its score. `--out FILE`
saves it instead, never over an input. Any other option exits with 2.

    reach right G4 C6 stretch 5 travel 30
    reach feet C3 G4 stretch 12 travel 15
    bar 1 beats 2 tempo 96 measure 1
    1 C3 f feet
    1 E5 f right melody
    2.5 Bb4 f right melody
    bar 2 beats 2 tempo 96 measure 1
    1 C3 f feet
    1 E5 f right melody
    2.5 Bb4 f right melody

- **Notes.** A beat is a quarter note, and a bar is as long as its longest voice. Beats and tempos
  are rounded half up to four places. Keys are as `pitch` gives them, with no transposing. Rests and
  cue notes aren't struck. `voice` and `staff` are 1 by default.
- **Ties.** A note with a `tie` stop is silent if some voice's last earlier note of that key has a
  `tie` start, and is in the same bar or the one played just before. Grace and cue notes don't count.
  Otherwise it's struck, so a measure's passes may differ. `tied` and `time-only` are ignored.
- **Melody.** In a melody voice, only each chord's highest note is melody, even if it's tied over. A
  key that's written twice on one beat is struck once: as melody if either is, and else as the first.
- **Marks.** A `sound` gives the tempo. Dynamics start at mf. One on staff 1 sets every staff, and one
  on another sets only that staff, and wins at the same moment. ppp or softer is pp, and fff or louder
  is ff. Marks carry on in written order, but every ending starts from those that were written before
  its section's first ending. After the endings, they carry on from the last pass: from its ending, or
  from before the endings if it has none.
- **Left out** are grace notes, ornaments, arpeggio signs, hairpins and other dynamics, such as sfz.
  Standard error names each measure that has any.
- **Ignored without a warning** are metronome marks, `forward-repeat`, measure-repeat signs, fermatas,
  glissandos and words like "rit."
- **Repeats** are played out. A section runs to its backward sign from its forward sign, or else from
  the end of the previous section and its endings, or from the start. It's played `times` times (2 by
  default), or once for each number of its endings. If it has just one ending, it's then played once
  more without it. A measure has the same tempo and dynamics each time. An ending needs its stop, or
  it takes in the measures after it.

These are refused with exit code 1. The message names the file, and any line or measure at fault,
and nothing is printed or saved. NOTES.md has the finer points.
- Broken XML, and anything but uncompressed, partwise MusicXML with one part. So export `.musicxml`,
  and not `.mxl`. UTF-8, UTF-16 and declared encodings such as Latin-1 are read. UTF-16 needs a
  byte order mark.
- Entities that a DOCTYPE declares, since it's passed over, elements that are nested more than 256
  deep, and numbers of more than 5,000 digits.
- A struck note whose voice has no line, or that's between two keys.
- A first measure with no tempo, or a change of tempo inside a measure.
- Da capo, dal segno and coda jumps. A direction's `words` are read both singly and joined in order.
  They're a jump if da capo, dal segno, to coda, DC or DS stands anywhere in them, with no letter just
  before or after it. Case is ignored, and so are dots and every kind of space within it. So "m.d.
  solo" and "soft chords" import, and "D. S. Miller" is refused. A jump in any other words is missed,
  without a warning, unless a `sound` marks it too.
- Nested repeats, endings that don't number each pass once, and more than 99 passes.
- Anything that a typed score is refused for, such as a missing bell or an empty measure.

## How roughness is measured
Two overtones are as rough as Sethares's fit of the Plomp-Levelt curve says, times both amplitudes.
That's integrated exactly, from the first strike until the bells are silent. Two overtones as loud as
the instrument's loudest, at their worst spacing, make about 100 points a second.

## Speed
The sums run in SIMD loops, on all cores. They pass over overtones that are too far apart, or have
faded too far, to add more than rounding would lose, and bars that can't be rough enough to chart.

`slow/load.sh` writes the load that it's tuned on: 77 bells of 40 overtones each, and 42,000 notes
in 3,000 bars.

    stet build -o tmp/clash && cd tmp && ../slow/load.sh
    time ./clash bells score > report
    time ./clash bells score --bars 3000 --changes 100000 --out gentler > report

| On four cores with AVX-512 | Default options | Every bar and change |
|-|-|-|
| That load | 13 ms, 17 MB | 48 ms, 25 MB |
| The 100,000 notes of `test/large.sh` | 48 ms, 28 MB | 135 ms, 38 MB |
| The example | 2 ms, 4 MB | 2 ms, 4 MB |

Without AVX-512 it takes up to 60% longer. Memory grows with the notes, and with the number of bells
times the number of overtones. Importing the 100,000 notes of `test/large_import.sh`, which are 13 MB
of MusicXML, takes 0.3 s and 190 MB. A measure with ties is worked out again for each measure that
leads into it, so one of 100,000 tied notes that's repeated with 99 endings takes 3.5 s and 810 MB.

A short passage takes less time than the whole piece, and a very long one up to twice as much. Asking
for over 200 changes costs more if thousands of notes ring past the passage's end. With every overtone
of the load's bells ringing for 1,000 s, every change in 9,000 notes takes 38 s.

## What's proved, and what's tested
The proofs about suggestions start from the score and the bells once they've been read.

Proved, whichever suggestions you take:
- No melody note is changed or omitted, and every note that's played keeps its onset and its limb.
- A note moves by an octave or not at all, and is at most one step softer, and never louder.
- Every softened or shifted note is a bell of the instrument, and within its limb's range. The limb
  can stretch or travel between it and each of its other notes, and its key isn't struck twice at
  once. Notes that stay as you wrote them may still be out of reach, and nothing warns of that.
- With `--from` or `--to`, the passage's first and last bars have those numbers, and no note that's
  struck outside it is changed. That holds because it's checked for every change.

Proved of the savings:
- By the command's own figures, each suggestion saves at least 0.01 points, whichever others you
  take. With a passage, that goes for both the passage and the whole piece. It holds because it's
  checked for every change, and one that fails is turned away.
- That those figures are right is only tested. So it isn't proved that a suggestion really lowers the
  roughness, or keeps half of its printed saving. Nor is it proved that no good change is turned away.

Proved of the revised score:
- It has every suggestion, and no other change. That the revised chart and total are worked out from
  those notes, and correctly, is only tested.
- The text for `--out` has the same lines in the same order. Each line without a suggestion, and so
  every melody note's, is as it was written, apart from its line ending and any byte order mark.
- An omitted note's line no longer strikes anything. That the note is kept there as a comment is only
  tested.
- A shifted or softened note's line differs only in its bell or its dynamic, its spacing and its
  comment.
- No two notes are taken to be on the same line. That each is taken to be on the right line, and that
  a bell's name reads back as that bell, are only tested. So is that the command accepts the saved
  score, which is read back from generated scores with any spacing, comments and line endings.

Proved of reading the score:
- A note's line is read as melody just when its last word, before any comment, is `melody`. Most
  lines of a long score resemble an earlier one and take a shortcut, which is only tested.
- No score makes an index or a sum go out of range in the reader's own code, which is
  `src/score_file.stet`. That nothing else crashes is only tested.

Proved of importing:
- The score's reader accepts the imported text, with the same bells. That holds because it's checked
  on every import.
- If the repeats are accepted, the order of playing has every measure at least once.
- Once a bar's notes have been read, one is silent only if it has a `tie` stop, and its key has a
  `tie` start: on a note of the bar that's taken to come before, or on one that's struck in its own
  bar. That this note is earlier, and its voice's last of that key, is only tested. So it's only
  tested that a tie never silences a key that wasn't struck earlier, and that a held note is silent.
- Each note that's found to be struck keeps its key, and is melody just when it was read as its
  chord's highest in a melody voice.
- A key that's written twice on one beat is struck once, and as melody if either is. No other strike
  is lost or added by that.
- A voice's line is read as melody just when its last word, before any comment, is `melody`.

Only tested:
- The rest of importing: reading the XML, which notes are struck and highest, their keys, beats,
  dynamics and tempos, the order and number of the passes, the printing, and what's refused. So it
  isn't proved that every note of your piece reaches the score. The saved score is compared, on
  generated pieces, with one that's worked out from the plain rules. Jumps are looked for in generated
  words, and the answer is compared with a plain search's.
- The roughness of each bar, the bells responsible, and that each suggestion really keeps half of
  its saving under every selection of the others. These are compared, on generated pieces, with a
  plain sum over every pair of overtones. Up to 6 suggestions, each selection is added up in turn.
  For longer lists, including those of more than 200, where the command estimates, the plain sum
  finds each suggestion's worst selection.
- A passage's figures, that each suggestion keeps half of its saving there, and that it really helps
  the whole piece. These are compared with the same plain sum, on generated passages.
- That the shortcuts for faint, faded and far overtones change no answer by more than rounding. The
  generated pieces cover all that the files allow: levels 400 dB apart, decay times of 0.001 to
  1,000 s, and 1 to 100,000 Hz. `test/load.sh` checks that the load's reports and revised score are
  byte for byte what they were before tuning.
- Reading the files, choosing among the allowed changes, printing the report and writing the file.
  One test follows the printed suggestions as a player would, and has to arrive at the saved score
  and at the printed figures.
- That memory grows no faster than a bell's overtones, the bars or the notes.

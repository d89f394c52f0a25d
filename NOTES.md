# Notes

## Open questions about the spec
There are none.

## Rules that must always hold
1. My melody stays exactly as I wrote it, and so does every note outside my passage.
2. No note moves in time, and none is added.
3. Every note that's suggested is a bell that my carillon has, and is within my reach, whichever
   other suggestions I take.
4. Whichever others I take, every suggestion makes the whole piece less rough, later bars included,
   and keeps at least half of its printed saving. If I name a passage, it keeps that half there.
5. The roughness that's charted counts every pair of ringing overtones, however long ago they were
   struck, and the bells that are named are the ones that cause it. A pair is left out only where it
   would add less than rounding loses.
6. Each struck note of a piece that I import is in the score at its written key and time, each time
   it's played, and no other is. A tie never silences a key that wasn't struck earlier. My melody is
   marked as melody.
7. The command accepts any score that it has imported or saved, with the same bells.

## Other rules
These are the ones that neither SPEC.md nor README.md gives.

### Reading the files
- Numbers are refused outside these ranges: notes C0 to G9, 1 to 100,000 Hz, -200 to 200 dB, decay
  times of 0.001 to 1,000 s, tempos of 1 to 1,000, bars of up to 1,000 beats, a stretch of 0 to 127
  and a travel of 1 to 10,000. So is a score that lasts more than 2,283 years.
- A score is refused if it has a note that the instrument lacks, or strikes a key twice on one beat.
- `melody` at the end of a note always marks the melody, so the note is refused if it has no limb too.
- Lines end in LF or CR LF. A file is refused if a CR alone would hide one of its lines.
- Onsets are rounded to a microsecond, so a leap at exactly the stated travel can be in reach from
  one beat and not from another.

### The chart and the bells responsible
- The instrument's loudest overtone sets the scale of the points even if its bell is never struck.
- A second strike of a ringing bell adds to its sound. Nothing damps a bell.
- A bell's overtones also beat with each other, and that counts.
- Bars are ranked by all the roughness that's heard in them, so a longer bar ranks higher than a
  short one that's as muddy. Of two that are equal, the earlier comes first.
- A bar or a clash of less than 0.01 points isn't shown.
- A bell is said to be "from bar N", with no measure, if that's where it was last struck. If it's
  struck again in the charted bar, no earlier bar is named, even where the earlier strike makes most
  of the clash.
- E#, Fb, B# and Cb are reported, and saved after a shift, as F, E, C and B.

### Suggestions
- A change has to save at least a tenth of the roughness that its note is part of. It may still leave
  a single bar rougher.
- A note gets at most one suggestion. To go further, run the command on the revised score.
- Changes are ranked by their saving, divided by 1 for softening, 1.5 for a shift, 4 for an omission,
  and 2 for omitting a note that its chord has in the melody or in a lower octave. The list is built
  greedily, and isn't the best that there could be. Of two that are equal, the earlier note's comes
  first.
- Rounding may decide the order of bars, or of changes, whose figures agree to about 12 digits, as
  they can in a piece that repeats itself exactly. A saving in a passage is the whole piece's, less
  the part after the passage, so there the 12 digits are those of the whole piece's figure.
- A shift never reaches or crosses the latest melody note, or lands on a key that's struck on the
  same beat. It may cross the next melody note.
- A note that's written out of reach can be omitted, or shifted into reach, but not softened.
- Every line that `--out` saves ends in LF, inside a passage or not. A spare CR is kept, unless a
  change would put it inside a comment. Then the line loses the blanks at its end. If it's omitted, it
  loses those at its start too, and any other CR becomes a space.

### Passages
- A passage's roughness is what's heard from its first barline to its last. Bells that were struck
  earlier count. What rings on afterward doesn't, even if the passage ends with the score.
- The tenth and the ranking go by the passage's figures. Of the whole piece, a change only has to
  take off 0.01 points, whichever others are taken.
- Reach, and the melody note that a shift mustn't cross, are judged with the notes outside the passage
  too.
- If a bar is missing and `--from` is also after `--to`, the message is about the missing bar.

### Importing
- A chord is the notes that `chord` joins, and lasts as long as its first note. Its highest is found
  among each voice's own notes, leaving out cue notes.
- For a tie, "earlier" goes by exact time, and not by the file's order, so a note at the same moment
  holds nothing. If a voice has a key twice at one moment, a `tie` start on either counts.
- Rests, cue notes and `forward` count toward a bar's length.
- "On one beat" and "a change of tempo" are judged after rounding. A key that's written twice takes
  its limb, dynamic and name from the note that wins, and a note that isn't struck never wins.
- A dynamic or a tempo at the very end of a measure counts as at the start of whichever measures carry
  on from it. So one just before a first ending reaches every ending, and one at that ending's very end
  reaches no other. Of two at one moment, on one staff if they're dynamics, the later in the file wins.
- If a piece opens with its first ending, there's no earlier tempo to go back to. So a later ending
  with no tempo of its own keeps that of the measure that's written before it.
- A dynamic that's attached to a note, and not in a `direction`, is one of the "other dynamics". A
  hairpin is named in the measures that have a `wedge`, and not in those that it only passes through.
- A forward sign that's never closed repeats nothing. One inside a section or an ending is nested.
  So is one at the start of an ending whose numbers go on from those of the endings just before it.
- A section's endings follow one another with no gap, and one at least ends in a backward sign. An
  ending with no stop runs to the next backward sign or ending, or to the end of the piece.
- The pass after a section's only ending counts toward the limit of 99, and a lone "1, 2" gives three
  passes.
- Where a section has endings, `times` is ignored. So is an `offset`: a dynamic or a tempo takes
  effect where it stands among the notes.
- A barline with no `location` is the right one, but a forward sign or an ending's start in it is on
  the left if it comes before the measure's notes.
- A `sound` is a jump if it has `dacapo`, `dalsegno` or `tocoda`. A direction's words are joined with
  nothing between them. A letter is one of any alphabet, and a space may have no width. A segno, a
  coda sign or a fine alone is ignored.
- What's inside the XML declaration and the DOCTYPE isn't checked.
- A mistake inside a measure is named before one in the repeats. If those can't be played out, the
  measures are judged as if they were played straight through.
- These are refused too: a repeat sign or an ending in the middle of a measure, `times="0"`, a `backup`
  to before the barline, a note with no pitch that isn't a rest or a cue, and a measure whose number
  can't be a measure's name in a score.

# Notes

## Open questions about the spec
- **What tempo has a second ending, if the piece opens with the first?** No tempo was written before
  the first ending, so there's none to start from. Unless it gives its own, it keeps the tempo of the
  measure that's written before it. The alternative is to refuse the piece.

## Rules that must always hold
1. My melody stays exactly as I wrote it.
2. No note moves in time, and none is added.
3. Every note that's suggested is a bell that my carillon has.
4. Every note that's suggested is within my reach, whichever other suggestions I take.
5. Every suggestion makes the whole piece less rough, later bars included, whichever others I take.
6. The roughness that's charted counts every pair of ringing overtones, however long ago they were
   struck, and the bells that are named are the ones that cause it. A pair is left out only where it
   would add less than rounding loses.
7. Each struck note of a piece that I import is in the score at its written key and time, each time
   it's played, and no other is. My melody is marked as melody.
8. The command accepts any score that it has imported or saved, with the same bells.
9. Without `--from` and `--to`, a score that worked before gives the same answers.
10. No note outside my passage is changed.
11. Each suggestion keeps at least half of its printed saving in my passage, whichever others I take.
12. A tie never silences a key that wasn't struck earlier.

## Other rules
- Roughness is Sethares's fit of the Plomp-Levelt curve, weighted by the product of the amplitudes.
- Points are scaled to the instrument's loudest overtone, even if its bell is never struck. So one
  level that's far too high hides most suggestions.
- Onsets are rounded to a microsecond, so a leap at exactly the stated travel can be in reach from
  one beat and not from another.
- A second strike of a ringing bell adds to its sound. Nothing damps a bell.
- A bell's overtones also beat with each other, and that counts.
- Bars are ranked by all the roughness that's heard in them, so a longer bar ranks higher than a
  short one that's as muddy. Ties go to the earlier bar.
- A bell is said to be "from bar N" if that's where it was last struck. If it's struck again in the
  charted bar, no earlier bar is named, even where the earlier strike makes most of the clash.
- E#, Fb, B# and Cb are reported, and saved after a shift, as F, E, C and B.
- A bar or a clash of less than 0.01 points isn't shown.
- A change has to save at least 0.01 points, and a tenth of the roughness that its note is part of.
- A note gets at most one suggestion. To go further, run the command on the revised score.
- Changes are ranked by their saving, divided by 1 for softening, 1.5 for a shift, 4 for an omission,
  and 2 for omitting a note that its chord has in the melody or in a lower octave. The list is built
  greedily, and isn't the best that there could be. Ties go to the earlier note.
- Rounding may decide the order of bars, or of changes, whose figures agree to about 12 digits, as
  they can in a piece that repeats itself exactly.
- A shift never reaches or crosses the latest melody note, or lands on a key that's struck on the
  same beat. It may cross the next melody note.
- A note may be written out of reach. It can then be omitted, or shifted into reach, but not softened.
- A score is refused if it has a note that the instrument lacks, or strikes a key twice on one beat.
- `melody` at the end of a note always marks the melody, so the note is refused if it has no limb too.
- A suggestion lowers the total, but may leave a single bar rougher.
- Lines end in LF or CR LF. A file is refused if a CR alone would hide one of its lines.
- `--out` refuses to overwrite an input. Its lines end in LF. A spare CR is kept, unless a change would
  put it inside a comment. Then the line loses the blanks at its end. If it's omitted, it loses those at
  its start too, and any other CR becomes a space.
- Numbers are refused outside these ranges: notes C0 to G9, 1 to 100,000 Hz, -200 to 200 dB, decay
  times of 0.001 to 1,000 s, tempos of 1 to 1,000, bars of up to 1,000 beats, a stretch of 0 to 127
  and a travel of 1 to 10,000. So is a score that lasts more than 2,283 years.
- "From bar N" gives no measure. Only the start of a row does.

With `--from` or `--to`:
- A passage's roughness is what's heard from its first barline to its last. Bells that were struck
  earlier count. What rings on afterward doesn't, even if the passage ends with the score.
- The 0.01 points, the tenth and the ranking all go by the passage's figures. For rule 5, a change
  also has to take 0.01 points off the whole piece, whichever others are taken, but no more than that.
  So one that would help the passage at the cost of the whole piece isn't suggested.
- A saving is worked out as the whole piece's, less the part after the passage. So the 12 digits that
  rounding can't upset are those of the whole piece's figure.
- Reach, and the melody note that a shift mustn't cross, are judged with the notes outside the passage
  too.
- A line outside the passage is saved as any unchanged line is, so it ends in LF.
- If a bar is missing and `--from` is also after `--to`, the message is about the missing bar.

When a piece is imported:
- A chord is the notes that `chord` joins, and lasts as long as its first note. Its highest is found
  among each voice's own notes, leaving out cue notes.
- For a tie, "earlier" goes by exact time, and not by the file's order, so a note at the same moment
  holds nothing. If a voice has a key twice at one moment, a `tie` start on either counts.
- Rests, cue notes and `forward` count toward a bar's length.
- "On one beat" and "a change of tempo" are judged after rounding. A key that's written twice takes
  its limb, dynamic and name from the note that wins, and a note that isn't struck never wins.
- A dynamic or a tempo at the very end of a measure counts as at the start of whichever measures carry
  on from it. So one just before a first ending reaches every ending, and one at that ending's very end
  reaches no other. Of two at one moment, on one staff if they're dynamics, the later in the file wins.
- A dynamic that's attached to a note, and not in a `direction`, is one of the "other dynamics". A
  hairpin is named in the measures that have a `wedge`, and not in those that it only passes through.
- A forward sign that's never closed repeats nothing. One inside a section or an ending is nested.
  So is one at the start of an ending whose numbers go on from those of the endings just before it.
- A section's endings follow one another with no gap, and one at least ends in a backward sign. An
  ending with no stop runs to the next backward sign or ending, or to the end of the piece.
- A section with just one ending is played once more after that ending's passes, without it, so a
  lone "1, 2" gives three passes. The limit of 99 counts that last pass.
- Where a section has endings, `times` is ignored. So is an `offset`: a dynamic or a tempo takes
  effect where it stands among the notes.
- A barline with no `location` is the right one, but a forward sign or an ending's start in it is on
  the left if it comes before the measure's notes.
- A jump is a `sound` with `dacapo`, `dalsegno` or `tocoda`, or the words that README.md gives. Those
  are joined with nothing between them. A letter is one of any alphabet, and a space may have no width.
  A segno, a coda sign or a fine alone is ignored.
- What's inside the XML declaration and the DOCTYPE isn't checked.
- A mistake inside a measure is named before one in the repeats. If those can't be played out, the
  measures are judged as if they were played straight through.
- Also refused: a repeat sign or an ending in the middle of a measure, `times="0"`, a `backup` to
  before the barline, a note with no pitch that isn't a rest or a cue, and a measure whose number
  can't be a NAME.

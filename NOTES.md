# Notes

## Open questions about the spec
- **Which roughness formula?** The spec names none. This uses Sethares's fit of the Plomp-Levelt
  curve, weighted by the product of the two amplitudes. It hasn't been tried on listeners.
- **What is a player's reach?** It's taken to be three things for each hand or foot: the keys that
  it can get to, the widest interval that it can strike at once, and how fast it can move.
- **How much should be changed?** Every omission lowers roughness, so the smoothest arrangement has
  no accompaniment at all. The command offers a short list, and favors the smaller changes.
- **Must the player take every suggestion?** It's assumed that they pick and choose, so the rules
  below hold for any selection.
- **May a shift put the accompaniment above the tune?** Only crossing the latest melody note is ruled
  out. So C4 can go up to C5 just before a melody E4, and so can a note on the melody's own key. The
  alternative is to keep on the same side of the next melody note too, which offers fewer shifts.
- **Is a leap at exactly the stated travel in reach?** Onsets are rounded to a microsecond, so it can
  depend on the beat. With stretch 5, travel 30 and tempo 90, 15 semitones in half a beat are allowed
  from beat 2, but not from beat 1. The alternative is a little slack, which loosens the proved rule.
- **Should the 0.01 points that are worth showing depend on the piece?** Points are scaled to the
  instrument's loudest overtone, even if its bell is never struck. So one level that's 50 dB too high
  hides most suggestions. The alternative is a share of the piece's total.

## Rules that must always hold
1. My melody stays exactly as I wrote it.
2. No note moves in time, and none is added.
3. Every note that's suggested is a bell that my carillon has.
4. Every note that's suggested is within my reach, whichever other suggestions I take.
5. Every suggestion makes the whole piece less rough, later bars included, whichever others I take.
6. The roughness that's charted counts every pair of ringing overtones, however long ago they were
   struck, and the bells that are named are the ones that cause it. A pair is left out only where it
   would add less than rounding loses.

## Other rules
- A second strike of a ringing bell adds to its sound. Nothing damps a bell.
- A bell's overtones also beat with each other, and that counts.
- Bars are ranked by all the roughness that's heard in them, so a longer bar ranks higher than a
  short one that's as muddy. Ties go to the earlier bar.
- A bell is said to be "from bar N" if that's where it was last struck. If it's struck again in the
  charted bar, no earlier bar is named, even where the earlier strike makes most of the clash.
- E#, Fb, B# and Cb are reported, and saved after a shift, as F, E, C and B.
- A bar or a clash of less than 0.01 points isn't shown.
- A change has to save at least 0.01 points, and a tenth of the roughness that its note is part of.
- A note gets at most one suggestion. To go further, run the command on the revised score.
- Changes are ranked by their saving, divided by 1 for softening, 1.5 for a shift, 4 for an omission,
  and 2 for omitting a note that its chord has in the melody or in a lower octave. The list is built
  greedily, and isn't the best that there could be. Ties go to the earlier note.
- Rounding may decide the order of bars, or of changes, whose figures agree to about 12 digits, as
  they can in a piece that repeats itself exactly.
- A shift never reaches or crosses the latest melody note, or lands on a key that's struck on the
  same beat.
- A note may be written out of reach. It can then be omitted, or shifted into reach, but not softened.
- A score is refused if it has a note that the instrument lacks, or strikes a key twice on one beat.
- `melody` at the end of a note always marks the melody, so the note is refused if it has no limb too.
- A suggestion lowers the total, but may leave a single bar rougher.
- Lines end in LF or CR LF. A file is refused if a CR alone would hide one of its lines.
- `--out` refuses to overwrite an input. Its lines end in LF.
- Numbers are refused outside these ranges: notes C0 to G9, 1 to 100,000 Hz, -200 to 200 dB, decay
  times of 0.001 to 1,000 s, tempos of 1 to 1,000, bars of up to 1,000 beats, a stretch of 0 to 127
  and a travel of 1 to 10,000. So is a score that lasts more than 2,283 years.

# Reviews

## 2027-01-09, after "Work on one passage"
Two small bugs, both in importing. None was found in the figures, the suggestions or `--out`.

### What was tried
- 2,580 generated pieces, most with a passage and some with over 200 suggestions, against a separate
  model of the rules: totals, charts, the worst clash, the choice of changes, and which lines are
  rewritten. Two lists differed, each by a tie to 12 digits, which NOTES.md allows.
- About 50 handmade imports (endings, ties, marks, jumps and encodings), a piece cut short at every
  byte, and 10,000 damaged pieces, scores and bells files. Nothing panicked.
- `--out` onto an input by a link or by standard input, and onto a full disk. Piping an import into
  the report, revising a passage six times over, and the ends of the options' ranges.
- 1,200,000 bars, an import of 9,900,000 notes, and long repeated pieces. Each took under 5 s.

### Bugs
1. **A jump that's written with a no-break space is imported without the jump, and without a word.**
   Import this with examples/bells.txt and examples/player.txt:

       <score-partwise><part><measure number="1">
       <attributes><divisions>1</divisions></attributes><sound tempo="60"/>
       <note><pitch><step>C</step><octave>5</octave></pitch><duration>1</duration></note>
       <direction><direction-type><words>Da&#160;Capo</words></direction-type></direction>
       </measure></part></score-partwise>

   It should exit with 1, as it does with a plain space, since NOTES.md says that words which begin
   with da capo are a jump. It prints a score of one bar, and exits with 0.
2. **A repeat that starts with a second ending is refused for a mistake that the piece doesn't
   have.** Take four measures. The first has a forward sign, and the second is ending 1, with a
   backward sign. The third is ending 2, and also has a forward sign on its left barline. The fourth
   ends in a backward sign. NOTES.md calls a forward sign inside an ending nested, so the message
   should be "a repeat starts inside another", or else the piece should be imported. It says
   "measure 3: the endings don't number each pass once", though they're numbered 1 and 2.

### For the owner to decide
Each of these was seen. They follow the written rules, but could hurt a user.
1. **Should more words count as a jump?** "Menuetto D.C.", "Menuetto da capo", "D.C al Fine",
   "DS al Coda" and "(D.C. al Fine)" are imported with no jump and no warning, unless a `sound` marks
   the jump too. The score is then shorter than the piece.
2. **Should a note be struck if it's tied from one that wasn't?** A melody note that's tied from a
   grace note is lost along with it, and the warning names only grace notes. A note that's tied into
   a repeated section is silent on every pass, even with `time-only="1"`, and with no warning.
3. **Should these be named on standard error?** A metronome mark with no `sound` leaves the old
   tempo. `<sound forward-repeat="yes"/>` is ignored, so the repeat goes back too far. So is the
   repeat that ends some measures after a second ending with no stop.
4. **Should a first ending's tempo and dynamic reach the second ending?** They do, since marks carry
   on in written order. After a first ending at tempo 30, the repeat is at 60, and the second ending
   is at 30.
5. **Should a level far above the rest be refused, or warned of?** Mistype C6's hum in
   examples/bells.txt as 174.1 dB for 74.1. The ode, which never strikes C6, then has 0.00 points and
   "No bar has any roughness to speak of". A bells file that's pasted in twice is accepted too, and
   gives four times the points.
6. **Should a passage keep CR LF?** The ticket says that every line outside the passage is as
   written, but `--out` ends them all in LF, so a diff shows every line as changed.
7. **Is the slow case acceptable?** With every overtone of the load's bells ringing for 1,000 s, its
   score took 69 s with `--from 100 --to 750 --changes 100000`. At 60 s, every change in a passage of
   4,800 tremolo notes took 18 s, against 2 s for all 96,000 notes of the piece. With the load's own
   bells, no passage took over about 2 s.

# Reviews

## 2027-01-09, after "Work on one passage"
Two small bugs, both in importing. None was found in the figures, the suggestions or `--out`.

### What was tried
- 2,580 generated pieces, most with a passage and some with over 200 suggestions, against a separate
  model of the rules: totals, charts, the worst clash, the choice of changes, and which lines are
  rewritten. Two lists differed, each by a tie to 12 digits, which NOTES.md allows.
- About 50 handmade imports (endings, ties, marks, jumps and encodings), a piece cut short at every
  byte, and 10,000 damaged pieces, scores and bells files. Nothing panicked.
- `--out` onto an input by a link or by standard input, and onto a full disk. Piping an import into
  the report, revising a passage six times over, and the ends of the options' ranges.
- 1,200,000 bars, an import of 9,900,000 notes, and long repeated pieces. Each took under 5 s.

### Bugs
1. **A jump that's written with a no-break space is imported without the jump, and without a word.**
   Import this with examples/bells.txt and examples/player.txt:

       <score-partwise><part><measure number="1">
       <attributes><divisions>1</divisions></attributes><sound tempo="60"/>
       <note><pitch><step>C</step><octave>5</octave></pitch><duration>1</duration></note>
       <direction><direction-type><words>Da&#160;Capo</words></direction-type></direction>
       </measure></part></score-partwise>

   It should exit with 1, as it does with a plain space, since NOTES.md says that words which begin
   with da capo are a jump. It prints a score of one bar, and exits with 0.
2. **A repeat that starts with a second ending is refused for a mistake that the piece doesn't
   have.** Take four measures. The first has a forward sign, and the second is ending 1, with a
   backward sign. The third is ending 2, and also has a forward sign on its left barline. The fourth
   ends in a backward sign. NOTES.md calls a forward sign inside an ending nested, so the message
   should be "a repeat starts inside another", or else the piece should be imported. It says
   "measure 3: the endings don't number each pass once", though they're numbered 1 and 2.

### For the owner to decide
Each of these was seen. They follow the written rules, but could hurt a user.
1. **Should more words count as a jump?** "Menuetto D.C.", "Menuetto da capo", "D.C al Fine",
   "DS al Coda" and "(D.C. al Fine)" are imported with no jump and no warning, unless a `sound` marks
   the jump too. The score is then shorter than the piece.
2. **Should a note be struck if it's tied from one that wasn't?** A melody note that's tied from a
   grace note is lost along with it, and the warning names only grace notes. A note that's tied into
   a repeated section is silent on every pass, even with `time-only="1"`, and with no warning.
3. **Should these be named on standard error?** A metronome mark with no `sound` leaves the old
   tempo. `<sound forward-repeat="yes"/>` is ignored, so the repeat goes back too far. So is the
   repeat that ends some measures after a second ending with no stop.
4. **Should a first ending's tempo and dynamic reach the second ending?** They do, since marks carry
   on in written order. After a first ending at tempo 30, the repeat is at 60, and the second ending
   is at 30.
5. **Should a level far above the rest be refused, or warned of?** Mistype C6's hum in
   examples/bells.txt as 174.1 dB for 74.1. The ode, which never strikes C6, then has 0.00 points and
   "No bar has any roughness to speak of". A bells file that's pasted in twice is accepted too, and
   gives four times the points.
6. **Should a passage keep CR LF?** The ticket says that every line outside the passage is as
   written, but `--out` ends them all in LF, so a diff shows every line as changed.
7. **Is the slow case acceptable?** With every overtone of the load's bells ringing for 1,000 s, its
   score took 69 s with `--from 100 --to 750 --changes 100000`. At 60 s, every change in a passage of
   4,800 tremolo notes took 18 s, against 2 s for all 96,000 notes of the piece. With the load's own
   bells, no passage took over about 2 s.

## 2027-01-09, a second look at the same code
Three more small bugs: two in importing, and one in `--out`. Again, none was found in the figures or
the suggestions. The bugs and questions above are still open.

### What was tried
- About 13,900 generated pieces against a separate model that integrates every pair of overtones.
  They had up to 800 bars, long silences, chords of up to 9 notes, notes on a bar's last instant, and
  bells of 1 to 25 overtones in shuffled order. Up to six bars of each had all three clashes checked,
  with their percentages, overtones and "from bar". So were the totals, both columns of the chart,
  shifts near the melody, and two suggestions' savings, alone and with all the rest. None differed.
- The same pieces on one core, and the load's full report and one passage without AVX-512 (under
  valgrind). The reports were the same, byte for byte.
- Large scores of odd shapes: all melody, no melody, no notes, an ostinato, 40,000 notes in one bar,
  a new tempo in each bar, a travel of 1, and 500 overtones a bell. None took over 1.2 s. Revising the
  load over and over ends with no change to suggest, on the eleventh run.
- About 40 handmade imports, with other encodings, uneven tuplets, sets of endings, and a piece inside
  CDATA. Repeated options, `-`, bar numbers below 1, odd line endings, and a limit on `--out`'s size.

### Bugs
1. **A jump whose words are in two runs is imported without the jump, and without a word.** MusicXML
   starts a new `words` where the font changes. Import this with examples/bells.txt and
   examples/player.txt:

       <score-partwise><part><measure number="1">
       <attributes><divisions>1</divisions></attributes><sound tempo="60"/>
       <note><pitch><step>C</step><octave>5</octave></pitch><duration>1</duration></note>
       <direction><direction-type><words>Da </words><words font-weight="bold">Capo</words>
       </direction-type></direction></measure></part></score-partwise>

   The page reads "Da Capo", so by NOTES.md it should exit with 1. It prints a score of one bar, and
   exits with 0. "D." followed by "C. al Fine" does the same.
2. **`--out` can save a score that the command then refuses.** Take a CR LF score that has lost just
   its last LF, as `"$(cat score)"` leaves it, and has a comment on its last note:

       sed '/^[0-9]/s/$/ # n/; s/$/\r/' examples/ode.txt | head -c -1 > score
       clash examples/bells.txt score --changes 99 --out gentler
       clash examples/bells.txt gentler

   The first run accepts the score, so the second should accept the revised one: NOTES.md says to run
   the command on it to go further. It exits with 1, and "gentler:81: lines have to end in LF or CR LF,
   and not in CR alone". That line was saved as `3   E4 pp  left # n<CR>  # was p`. It also happens
   if lines end in CR CR LF and a softened or shifted note has a comment, or if they end in LF CR and
   a note is omitted.
3. **A piece in UTF-16 with no byte order mark is refused as broken.** Declare
   `encoding="UTF-16LE"` in examples/chime.musicxml, and convert it with `iconv -t UTF-16LE`. That's
   well-formed XML, which Python's parser reads, and README.md says that UTF-16 and declared encodings
   are read. It exits with 1, and "broken XML: there's a character that XML doesn't allow". So does
   UTF-16BE. With a byte order mark, it's imported.

### For the owner to decide
Each of these was seen. They follow the written rules, but could hurt a user.
1. **Should a number be allowed to start an overtone's name?** Write C5's nominal in
   examples/bells.txt as `C5 1 045.5 83.4 2.85 nominal`, with a space for the thousands. It's read as
   1 Hz and 45.5 dB, ringing for 83.4 s. The ode's total goes from 13797.89 to 13792.87, with no warning.
2. **Should a note with `tied` but no `tie` be struck?** The page shows a tie, but both notes are
   struck, with no warning. The other way round, a `tie` stop that follows no start silences its note,
   even in the melody.
3. **Should these be named on standard error too?** A fermata, a glissando, "rit." and "cresc." are
   left out silently, though a hairpin is named. A `measure-repeat` sign over a rest gives an empty bar.
4. **Should "D. S. Miller, arr." refuse a piece?** It's taken for a dal segno, since spaces are ignored.
5. **Should a note still count as doubled if its double is omitted too?** With E3 and E4 at mf under a
   melody F4 at ff, `--only omit` suggests omitting both. E4 is ranked as the lesser loss that a
   doubled note is, but together they leave the chord with no E.

import ./books { few_changes }
import ./candidates { Kind }
import ./pieces { Piece, changes_of }
import ./plain
import ./score { Span }

fn suggestions_for(piece: Piece, kinds: [Kind] = Kind.all, limit: Size = 99) -> List<Suggestion> {
  piece.advise(kinds, limit).suggestions
}

fn one_hand(bells: Str, notes: Str) -> Piece {
  pieces.of(bells, "reach hand C2 C7 stretch 60 travel 99\nbar 1 beats 2 tempo 60\n{notes}")
}

// Each bell has one overtone, so that it's plain which of them clash.
fn changes_in(bells: Str, notes: Str, kinds: [Kind] = Kind.all) -> List<Change> {
  suggestions_for(one_hand(bells, notes), kinds).map(each => each.change)
}

test "a shift that helps its own bar isn't offered if it makes a later bar worse by more" {
  bells = "C4 262 0 20\nC5 523 0 20\nC#5 554 0 20\nF5 280 -20 1"
  first_bar = "1 C4 mf hand\n1 F5 mf hand melody\n"

  expect changes_in(bells, first_bar, [:shift]) == [:shift(72)]
  expect changes_in(bells, "{first_bar}bar 2\nbar 3\n1 C#5 mf hand melody", [:shift]) == []
}

test "a shift doesn't cross the melody" {
  bells = "C4 262 0 9\nD4 294 0 9\nC5 523 0 9\nC3 131 0 9"
  expect changes_in(bells, "1 D4 mf hand melody\n2 C4 mf hand") == [:shift(48)]
}

test "a note that repeats the melody's bell may be shifted away from it" {
  bells = "C4 262 0 9\nC4 285 0 9\nC3 131 0 9"
  expect changes_in(bells, "1 C4 mf hand melody\n2 C4 mf hand", [:shift]) == [:shift(48)]
}

test "softening is preferred to omitting, unless the note is doubled or can't be softer" {
  bells = "C4 262 0 9\nD4 294 0 9\nD6 1175 0 9\nC6 1047 -90 9"
  expect changes_in(bells, "1 C4 mf hand\n1 D4 mf hand melody") == [:soften(:mp)]
  expect changes_in(bells, "1 C4 pp hand\n1 D4 mf hand melody") == [:omit]
  expect changes_in(bells, "1 C4 mf hand\n1 D4 mf hand melody\n1 C6 mf hand melody") == [:omit]
}

test "nothing is offered for a note that clashes with nothing" {
  expect changes_in("C4 262 0 9\nC5 523 0 9", "1 C4 mf hand") == []
}

test "two notes that clash aren't both shifted, to clash again an octave up" {
  bells = "C4 262 0 9\nC#4 277 0 9\nC5 523 0 9\nC#5 554 0 9"
  expect changes_in(bells, "1 C4 mf hand\n1 C#4 mf hand", [:shift]).size == 1
}

fn selected(suggestions: [Suggestion], selection: Int) -> List<(Int, Change)> {
  var changes = List<(Int, Change)>()
  for i, suggestion in suggestions {
    if ((selection >> i) & 1) == 1 { changes.push((suggestion.note, suggestion.change)) }
  }

  changes
}

test "whichever others are taken, each suggestion lowers the plain total by half its saving" (
  seed: u64,
  only_shifts: Bool,
) {
  piece = pieces.generate(seed, bar_count: 3, notes_per_bar: 6)
  suggestions =
    suggestions_for(piece, if only_shifts { [Kind.shift][..] } else { Kind.all }, limit: 6)
  expect suggestions.size <= 6

  totals = List.filled_by(1 << suggestions.size, selection => {
    plain.total(piece.instrument, plain.revise(piece.score.notes, selected(suggestions, selection)))
  })

  // The longer lists below rely on `plain.savings`, so it's checked here too.
  found = plain.savings(piece.instrument, piece.score.notes, changes_of(suggestions))
  for i, suggestion in suggestions {
    var least = F64.infinity()
    for selection, total in totals {
      if ((selection >> i) & 1) == 0 { least = min(least, total - totals[selection | (1 << i)]) }
    }

    expect plain.agree(suggestion.saving, totals[0] - totals[1 << i], totals[0])
    expect plain.agree(suggestion.sure_saving, least, totals[0])
    expect least > 0.0 and least >= 0.499_999 * suggestion.saving
    expect plain.agree(found[i].alone, totals[0] - totals[1 << i], totals[0])
    expect plain.agree(found[i].at_worst, least, totals[0])
  }
}

// Sets each suggestion beside the plain sum, under the worst selection of the others. That's done
// for the focus, and for the whole piece.
fn check_every_selection(piece: Piece, limit: Size) -> List<Suggestion> {
  (notes, suggestions) = (piece.score.notes[..], suggestions_for(piece, limit: limit))
  (changes, is_whole) = (changes_of(suggestions), piece.focus.is_whole_piece())
  is_estimated = min(limit, notes.size) > few_changes
  overall = plain.savings(piece.instrument, notes, changes)
  in_focus = if is_whole {
    overall
  } else {
    plain.savings(piece.instrument, notes, changes, F64(piece.focus.end))
  }

  for i, found in in_focus {
    Suggestion { note, saving, sure_saving, sure_overall, .. } = suggestions[i]
    expect piece.focus.start <= notes[note].onset < piece.focus.end

    // A passage's saving is worked out from the whole piece's, and so has its rounding too.
    scale = 1.0 + found.alone + if is_whole { 0.0 } else { overall[i].alone.abs() }
    expect plain.agree(saving, found.alone, scale)
    expect found.at_worst >= 0.009_999 and found.at_worst >= 0.499_999 * found.alone
    expect plain.agree(sure_saving, found.at_worst, scale)
      or is_estimated and 0.499_999 * found.alone <= sure_saving < found.at_worst
    expect overall[i].at_worst >= 0.009_999 and sure_overall <= overall[i].at_worst + 1e-11 * scale
  }

  suggestions
}

test "each of some dozens of suggestions keeps half of its saving" (seed: u64) {
  piece = pieces.one_of(seed, [:ordinary(bars: 40, notes_per_bar: 6), :wide(bars: 20)])

  _ = check_every_selection(piece, few_changes)
}

// Returns how many suggestions there are.
fn check_long_piece(seed: u64) -> Size {
  piece = pieces.generate(seed, bar_count: 300, notes_per_bar: 6)
  expect piece.score.notes.size > few_changes
  suggestions = check_every_selection(piece, 9999)

  // Estimating turns away no change that counting would let in.
  expect changes_of(suggestions.first_items(few_changes))
    == changes_of(suggestions_for(piece, limit: few_changes))
  suggestions.size
}

test "each suggestion in a long piece keeps half of its saving, with estimated overlaps" (
  seed: u64,
) {
  set_time_limit(120s)
  _ = check_long_piece(seed)
}

test "each of more than 200 suggestions keeps half of its saving, with estimated overlaps" {
  set_time_limit(120s)
  for seed in [u64(0), 1, 2] { expect check_long_piece(seed) > few_changes }

  // This one has five bells of one overtone each, which seldom clash.
  expect check_long_piece(300_647_710_794) == 176
}

test "each of more than 200 suggestions keeps half of its saving, on bells of many overtones" {
  set_time_limit(120s)
  piece = pieces.generate_wide(1, bar_count: 200)
  expect check_every_selection(piece, 9999).size > few_changes
}

test "each suggestion keeps half of its saving, on extreme bells" (seed: u64) {
  _ = check_every_selection(pieces.generate_extreme(seed, bar_count: 12), few_changes)
}

// It's the number of notes and the limit that turn estimating on, however few changes are found.
test "each suggestion keeps half of its saving, on extreme bells with estimated overlaps" (
  seed: u64,
) {
  set_time_limit(120s)
  _ = check_every_selection(pieces.generate_extreme(seed, bar_count: 80), 9999)
}

test "each of more than 200 suggestions keeps half of its saving, on extreme bells" {
  set_time_limit(120s)

  // Most such pieces have too many faint bells to give that many.
  (seed, bar_count) = each((u64(0), 240), (9, 300), (11, 340))
  piece = pieces.generate_extreme(seed, bar_count)
  expect check_every_selection(piece, 9999).size > few_changes
}

test "each suggestion keeps half of its saving in a passage, and helps the whole piece" (
  seed: u64,
) {
  set_time_limit(120s)
  piece = pieces.one_of(seed, [
    :ordinary(bars: 40, notes_per_bar: 6),
    :wide(bars: 20),
    :extreme(bars: 12),
  ])

  _ = check_every_selection(piece.aimed_anywhere(seed), few_changes)
}

test "each suggestion keeps half of its saving in a long passage, with estimated overlaps" (
  seed: u64,
) {
  set_time_limit(120s)
  whole = pieces.one_of(seed, [:ordinary(bars: 200, notes_per_bar: 6), :extreme(bars: 80)])

  // Estimating turns away no change that counting would let in.
  piece = whole.aimed_anywhere(seed)
  expect changes_of(check_every_selection(piece, 9999).first_items(few_changes))
    == changes_of(suggestions_for(piece, limit: few_changes))
}

// The passage is the first bar.
fn shifts_in_passage(bells: Str, notes: Str) -> List<Change> {
  piece = one_hand(bells, notes).aimed_at(Span { start: 0, end: 1 })
  suggestions_for(piece, [:shift]).map(each => each.change)
}

test "a shift that helps a passage isn't offered if it makes the whole piece worse" {
  bells = "C4 262 0 20\nC5 523 0 20\nC#5 554 0 20\nF5 280 -20 1"
  first_bar = "1 C4 mf hand\n1 F5 mf hand melody\n"

  expect shifts_in_passage(bells, "{first_bar}bar 2") == [:shift(72)]
  expect shifts_in_passage(bells, "{first_bar}bar 2\nbar 3\n1 C#5 mf hand melody") == []
}

test "a shift is offered if the whole piece gains, though by less than half of what the passage does" {
  bells = "C4 262 0 20\nC5 523 0 20\nC#5 554 -33 20\nF5 280 -20 1"
  piece = pieces.of(
    bells,
    "reach h C2 C7 stretch 60 travel 99\nbar 1 beats 2 tempo 60\n"
      + "1 C4 mf h\n1 F5 mf h melody\nbar 2\nbar 3\n1 C#5 mf h melody",
  )
  [only] = suggestions_for(piece.aimed_at(Span { start: 0, end: 1 }), [:shift]) else panic("one")
  expect 0.01 < only.sure_overall < only.saving / 2.0
}

// Each low bell clashes with a melody note. Their upper octaves clash only slightly, but for long.
test "two shifts that suit a passage aren't both offered if together they harm the whole piece" {
  low = "C4 262 0 1\nE4 900 0 1\nC6 280 0 1\nE6 950 0 1\n"
  chord = "1 C4 mf hand\n1 E4 mf hand\n1 C6 mf hand melody\n1 E6 mf hand melody"

  expect shifts_in_passage("{low}C5 3000 -20 1\nE5 3100 -20 1", chord).size == 2

  // Here each loses most of what it takes off the whole piece, but not all.
  expect shifts_in_passage("{low}C5 3000 -20 70\nE5 3100 -20 70", chord).size == 2
  expect shifts_in_passage("{low}C5 3000 -20 900\nE5 3100 -20 900", chord).size == 1
}

// Takes each offer in turn if, by the plain sum and whichever others are taken, every change then
// keeps half of its saving in the focus, and takes 0.01 points off both that and the whole piece.
fn plain_choice(piece: Piece, offers: [Candidate]) -> List<(Int, Change)> {
  (instrument, notes) = (piece.instrument, piece.score.notes[..])
  var chosen = List<(Int, Change)>(), revision = Revision(instrument, piece.score)
  for offer in offers {
    if not revision.allows(offer.note, offer.change) { continue }
    var tried = copy chosen
    tried.push((offer.note, offer.change))
    keeps_half = plain.savings(instrument, notes, tried, F64(piece.focus.end))
      .all(each => each.at_worst >= max(0.01, each.alone / 2.0))
    if keeps_half and plain.savings(instrument, notes, tried).all(each => each.at_worst >= 0.01) {
      revision.add(offer.note, offer.change)
      chosen = tried
    }
  }

  chosen
}

test "no change is turned away that keeps half of its saving in a passage and helps the whole piece" (
  seed: u64,
  only_shifts: Bool,
) {
  piece = pieces.generate(seed, bar_count: 6, notes_per_bar: 6).aimed_anywhere(seed)
  kinds: [Kind] = if only_shifts { [Kind.shift][..] } else { Kind.all }
  var (found, _) = candidates.find(piece.acoustics, piece.score, piece.focus, kinds, 99)
  var ranking = Ranking(piece.instrument, piece.acoustics, piece.score, piece.focus)
  var offers = List<Candidate>()
  while ranking.next(edit found) is some(candidate) { offers.push(candidate) }

  expect changes_of(suggestions_for(piece, kinds)) == plain_choice(piece, offers)
}

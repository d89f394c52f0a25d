import random
import ./instrument
import ./pieces
import ./score { Note }
import ./score_file

fn words_of(text: Str) -> List<Str> {
  var line = Line { number: 0, words: [] }
  _ = line.advance(text, 0)
  line.words
}

test words_of {
  "  F#4\t1 #loud  x" => ["F#4", "1"]
  "# a comment"       => []
}

// Gives some lines a comment, and ends each in LF or CR LF, but for one that gets `odd_ending`.
fn with_endings(text: Str, odd_ending: Str, edit rng: random.Rng) -> Text {
  rows = text.lines()
  odd = rng.below(rows.size)
  var out = ""
  for i, row in rows {
    comment = ["", "", " # ß", "\t#", "\n# F#4"][rng.below(5)]
    ending = if i == odd { odd_ending } else { ["\n", "\r\n"][rng.below(2)] }
    out.add("{row}{comment}{ending}")
  }

  out
}

test "however its lines end, all of a file is read, or else it's refused for a bare CR" (
  seed: u64,
) {
  piece = pieces.generate(seed, bar_count: 3, notes_per_bar: 6)
  var rng = random.new(seed)
  ending = each("\n", "\r\n", "\r\r\n", "\n\r", "\r")
  bells_text = with_endings(piece.bells_text, ending, edit rng)
  score_text = with_endings(piece.score_text, ending, edit rng)
  if each(true, false) {
    found = instrument.parse(bells_text) catch _ {
      expect ending == "\r"
      return
    }

    expect found == piece.instrument
  } else {
    found = score_file.parse(score_text, piece.instrument) catch _ {
      expect ending == "\r"
      return
    }

    expect found.bars == piece.score.bars and found.notes.size == piece.score.notes.size
    for i, note in piece.score.notes { expect Note { ..found.notes[i], line: note.line } == note }
  }
}

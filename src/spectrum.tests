import ./pieces
import ./plain

test "each weight is the plain one, and no two groups' weights pass their ceiling" (seed: u64) {
  piece = pieces.of(
    pieces.wide_bells(seed, [48, 50, 72]),
    "reach h C3 C5 stretch 24 travel 1\nbar 1 beats 1 tempo 60\n1 C3 mf h\n1 D3 mf h\n1 C5 mf h",
  )
  spectrum = Spectrum(piece.instrument)
  var tones = List<List<plain.Tone>>()  // by group, its bell's
  for note in piece.score.notes {
    span = spectrum.spans[note.pitch]
    tones.grow_by(span.end - span.start, plain.tones(piece.instrument, [note]))
  }

  for p, first in spectrum.groups {
    for q, second in spectrum.groups {
      var sum = 0.0
      for j in 0..packs.size {
        for i, weight in first.weights_with(second, j) {
          sum += weight
          if first.amplitudes[i] == 0.0 or second.amplitudes[j] == 0.0 {
            expect weight == 0.0
          } else {
            (a, b) = (tones[p][first.positions[i]], tones[q][second.positions[j]])
            expected = plain.pair_during(a, b, 0.0, F64.infinity())
            expect plain.agree(weight, expected, expected)
          }
        }
      }

      expect sum <= spectrum.ceiling(p, q).exp2() + 1e-50
    }
  }
}

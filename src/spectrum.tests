import ./pieces
import ./plain

const keys = [48, 50, 72]

test "each weight is the plain one, and no two groups' weights pass their ceiling" (seed: u64) {
  check_weights(pieces.wide_or_extreme_bells(seed, keys))
}

test "each weight is the plain one, for overtones that are nearly in unison" {
  check_weights(pieces.wide_bells(579_062_169_143_846_941, keys))
  check_weights("C3 1 0 886\nD3 1.0001322907528254 -23 0.001\nC5 1 0 1")
}

test "two groups' weights may reach their ceiling, but don't pass it" {
  check_weights(pieces.extreme_bells(11_598_931_464_356_782_196, keys))
}

// Near a unison the curve is the difference of two numbers close to 1, in the plain sum too. So
// it's rounded no more finely there than it is a little further out.
fn scale_of(a: plain.Tone, b: plain.Tone) -> F64 {
  close = 1e-5 * (a.hertz + 1000.0)
  is_close = 0.0 < (a.hertz - b.hertz).abs() < close
  hertz = if is_close { a.hertz + close } else { b.hertz }
  plain.pair_during(a, plain.Tone { ..b, hertz }, 0.0, F64.infinity())
}

fn check_weights(bells: Str) {
  piece = pieces.of(
    bells,
    "reach h C3 C5 stretch 24 travel 1\nbar 1 beats 1 tempo 60\n1 C3 mf h\n1 D3 mf h\n1 C5 mf h",
  )
  spectrum = Spectrum(piece.instrument)
  var tones = List<List<plain.Tone>>()  // by group, its bell's
  for note in piece.score.notes {
    span = spectrum.spans[note.pitch]
    tones.grow_by(span.end - span.start, plain.tones(piece.instrument, [note]))
  }

  for p, first in spectrum.groups {
    for q, second in spectrum.groups {
      var sum = 0.0
      for j in 0..packs.size {
        for i, weight in first.weights_with(second, j) {
          sum += weight
          if first.amplitudes[i] == 0.0 or second.amplitudes[j] == 0.0 {
            expect weight == 0.0
          } else {
            (a, b) = (tones[p][first.positions[i]], tones[q][second.positions[j]])
            expected = plain.pair_during(a, b, 0.0, F64.infinity())
            expect plain.agree(weight, expected, scale_of(a, b))
          }
        }
      }

      // Two lone overtones that decay alike can reach their ceiling, and its logarithm is rounded.
      expect sum <= spectrum.ceiling(p, q).exp2() * (1.0 + 1e-13) + 1e-50
    }
  }
}

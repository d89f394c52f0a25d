// The vector loops. Each works on rows that have one number for every overtone of the instrument.

pub simd fn add_scaled(edit row: [F64], other: [F64], scale: F64) {
  require row.size == other.size

  for i in 0..row.size { row[i] = other[i].mul_add(scale, row[i]) }
}

// `sum_pairs` takes this many rows of weights at a time, so a row's size has to be a multiple.
pub const block = 4

pub const lane_count = 8
pub type Lanes = [F64; lane_count]

// For each lane, adds up weight × level × level over every pair of overtones. `weights` is a
// symmetric square with zeros on its diagonal, so only its lower half is read. The lanes are
// separate moments, which lets each weight that's loaded serve all of them.
pub simd fn sum_pairs(weights: [F64], levels: [Lanes]) -> Lanes {
  require levels.size % block == 0, weights.size == levels.size * levels.size

  width = levels.size
  var totals = [0.0; lane_count]
  for top in 0..width by block {
    row0 = weights[top * width..][..top]
    row1 = weights[(top + 1) * width..][..top]
    row2 = weights[(top + 2) * width..][..top]
    row3 = weights[(top + 3) * width..][..top]
    var sums = [[0.0; lane_count]; block]
    for j in 0..top {
      column = [row0[j], row1[j], row2[j], row3[j]]
      for r in 0..block {
        for k in 0..lane_count { sums[r][k] = levels[j][k].mul_add(column[r], sums[r][k]) }
      }
    }

    for r in 0..block {
      for j in top..top + r {
        weight = weights[(top + r) * width + j]
        for k in 0..lane_count { sums[r][k] = levels[j][k].mul_add(weight, sums[r][k]) }
      }

      for k in 0..lane_count {
        totals[k] = levels[top + r][k].mul_add(sums[r][k], totals[k])
      }
    }
  }

  totals
}

// Small whole numbers add up exactly in any order.
test "sum_pairs counts each pair once in each lane" {
  width = each(0, 4, 8, 20)
  weights = List.filled_by(width * width, at => F64((at / width - at % width).abs()))
  var levels = List.filled(width, [0.0; lane_count]), expected = [0.0; lane_count]
  for i in 0..width {
    for k in 0..lane_count {
      levels[i][k] = F64((i * 7 + k * k) % 11)
      for j in 0..i { expected[k] += F64(i - j) * levels[i][k] * levels[j][k] }
    }
  }

  expect sum_pairs(weights, levels) == expected
}

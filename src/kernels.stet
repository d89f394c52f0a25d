// The vector loops. Each works on rows that have one number for every overtone of the instrument.

pub simd fn add_scaled(edit row: [F64], other: [F64], scale: F64) {
  require row.size == other.size

  for i in 0..row.size { row[i] = other[i].mul_add(scale, row[i]) }
}

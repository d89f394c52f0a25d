type FourPlaces = Decimal(4)

fn to_four_places(text: Str) -> FourPlaces? { (try read(text)).rounded<FourPlaces>() }

test to_four_places {
  "96"                          => 96
  "+.5"                         => 0.5
  "-1."                         => -1
  "95.99996"                    => 96
  "60.00005"                    => 60.0001
  "60.000049999999999999999999" => 60
  "99999999999999999999"        => none
  ""                            => none
  "."                           => none
  ".-5"                         => none
  "1.2.3"                       => none
  "1e2"                         => none
}

test "fractions agree with whole numbers over a common denominator" (a: i16, b: i16, c: u8, d: u8) {
  (over_a, over_b) = (Int(c) + 1, Int(d) + 1)
  (x, y) = (Fraction(a).over(Fraction(over_a)), Fraction(b).over(Fraction(over_b)))
  (top_x, top_y, bottom) = (Int(a) * over_b, Int(b) * over_a, over_a * over_b)
  expect x.plus(y) == Fraction(top_x + top_y).over(Fraction(bottom))
  expect x.minus(y).rounded<FourPlaces>() == FourPlaces.from_ratio(top_x - top_y, bottom, :half_up)
  expect x.is_below(y) == (top_x < top_y) and x.is_whole() == (Int(a) % over_a == 0)
}

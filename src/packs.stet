// Vector arithmetic. These functions become SIMD instructions where a `simd fn` calls them.

pub const size = 8

// Eight numbers that are worked on at once, usually one for each of eight overtones.
pub type Pack = [F64; size]

pub const zeros: Pack = [0.0; size]

pub inline fn of(item: fn(Int) -> F64) -> Pack {
  var pack = [0.0; size]
  for k in 0..size { pack[k] = item(k) }
  pack
}

pub inline fn add(a: Pack, b: Pack) -> Pack { of(k => a[k] + b[k]) }

pub inline fn larger(a: Pack, b: Pack) -> Pack { of(k => greater(a[k], b[k])) }

pub inline fn mul(a: Pack, b: Pack) -> Pack { of(k => a[k] * b[k]) }

pub inline fn scale(a: Pack, by: F64) -> Pack { of(k => a[k] * by) }

// a × b + c
pub inline fn mul_add(a: Pack, b: Pack, c: Pack) -> Pack { of(k => a[k].mul_add(b[k], c[k])) }

// a × by + c
pub inline fn scale_add(a: Pack, by: F64, c: Pack) -> Pack { of(k => a[k].mul_add(by, c[k])) }

pub inline fn total(pack: Pack) -> F64 {
  var half = [0.0; 4]
  for k in 0..4 { half[k] = pack[k] + pack[k + 4] }
  (half[0] + half[2]) + (half[1] + half[3])
}

pub inline fn total_of(packs: [Pack]) -> F64 {
  var sum = zeros
  for pack in packs { sum = add(sum, pack) }
  total(sum)
}

pub inline fn largest(pack: Pack) -> F64 {
  var half = [0.0; 4]
  for k in 0..4 { half[k] = greater(pack[k], pack[k + 4]) }
  greater(greater(half[0], half[2]), greater(half[1], half[3]))
}

// This is one instruction, where `max` has to look out for a NaN.
pub inline fn greater(a: F64, b: F64) -> F64 {
  if a > b { a } else { b }
}

// The total of each pack, which takes far fewer steps than adding them up one by one.
pub inline fn totals(packs: [Pack; size]) -> Pack {
  fold(
    fold(fold(packs[0], packs[1]), fold(packs[2], packs[3])),
    fold(fold(packs[4], packs[5]), fold(packs[6], packs[7])),
  )
}

// The sums of neighbors in `a`, and then in `b`.
inline fn fold(a: Pack, b: Pack) -> Pack {
  add(
    [a[0], a[2], a[4], a[6], b[0], b[2], b[4], b[6]],
    [a[1], a[3], a[5], a[7], b[1], b[3], b[5], b[7]],
  )
}

// Nothing fades to less than this. It's far below what rounding loses, and keeps products out of
// the subnormal range, where processors are many times slower.
const most_halvings = 200.0
pub const silence = 1e-60

// Adding this rounds a number, and leaves 2^-number's exponent in the sum's lowest bits.
const rounder = 6_755_399_441_055_744.0 + 1023.0

// A Chebyshev fit of 2^-x between -0.5 and 0.5, from the highest power down.
const fit = [
  7.070977866508138e-09, -1.0205905413765595e-07, 1.3215451633221434e-06, -1.5252672924850737e-05,
  0.00015403530424776529, -0.0013333558200794592, 0.009618129107618665, -0.05550410866465167,
  0.24022650695910075, -0.6931471805599462, 1.0,
]

// 2^-x, for x that isn't negative. It's about twice as fast as the library's.
pub inline fn halved(times: Pack) -> Pack {
  x = of(k => if times[k] < most_halvings { times[k] } else { most_halvings })
  rounded = of(k => rounder - x[k])
  rest = of(k => x[k] + (rounded[k] - rounder))

  // Odd and even powers are summed side by side, which halves the wait for the result.
  square = of(k => rest[k] * rest[k])
  var even = [fit[0]; size], odd = [fit[1]; size]
  for term in 1..=fit.size / 2 { even = mul_add(even, square, [fit[2 * term]; size]) }
  for term in 1..fit.size / 2 { odd = mul_add(odd, square, [fit[2 * term + 1]; size]) }
  power = mul_add(odd, rest, even)
  of(k => power[k] * F64.from_bits(rounded[k].bits() <<% 52))
}

// The part of an amplitude that's left after `time`, at `rates` halvings in each unit of it.
pub inline fn fades(rates: Pack, time: Int) -> Pack {
  elapsed = F64(time)
  halved(of(k => rates[k] * elapsed))
}

pub inline fn faded(levels: Pack, factors: Pack) -> Pack {
  mul_add(levels, factors, [silence; size])
}

test "halved agrees with the library to within rounding" (thousandths: u32) {
  times = of(k => F64(thousandths % 25_000) / 1000.0 * F64(k + 1))
  for k, found in halved(times) { expect (found / (-times[k]).exp2()).is_near(1.0, 1e-15) }
}

expect halved([0.0, 1.0, 2.0, 3.0, 200.0, 201.0, 1e9, 1e300])
  == of(k => if k < 4 { 0.5.powi(k) } else { 0.5.powi(200) })

test "totals adds up each pack" {
  var rows = [zeros; size]
  for i in 0..size { rows[i] = of(k => F64((i + 1) << k)) }
  expect totals(rows) == of(i => F64((i + 1) * 255)) and total(rows[2]) == 765.0
}

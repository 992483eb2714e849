// How far from the equator the Mercator projection draws a latitude, worked out in integers.
//
// On a map whose height is 1, that distance is ln(tan(45° + latitude / 2)) / 2π. If t is the
// latitude as a fraction of 90°, its Taylor series is
//
//     the sum, for k = 1, 3, 5, …, of t^k · β(k) / πk
//
// where β(k) = 1 - 1/3^k + 1/5^k - … is Dirichlet's beta function. A sine and a logarithm would
// take fewer terms, but their series subtract, so rounding could put two latitudes out of order.
// Here every term is positive, so a larger angle can't give a smaller sum, however it's rounded.
must not panic

import u128 { U128 }

// The map is square, so it ends at atan(sinh(π)) = 85.051128779…°. This is the last latitude on it,
// in ten-millionths of a degree.
pub const max_angle = 850_511_287

const right_angle = 900_000_000

// The size of a latitude that's on the map, whether it's north or south.
pub type Angle = Int where 0 <= it <= max_angle

// A distance on the map is in units of 2^-62 of its height.
pub const distance_bits = 62

// ## The series

// β(k) / π for k = 1, 3, 5, …, in units of 2^-62, rounded down. β(k) tends to 1, and from the last
// entry on it's too close to change the result.
const beta_over_pi: [u64] = [
  1152921504606846976, 1422359894497287770, 1462305153610773664, 1467291293614275140,
  1467871390782547886, 1467936994410534756, 1467944332096272936, 1467945149385171310,
  1467945240275848616, 1467945250378069688, 1467945251500669493, 1467945251625408047,
  1467945251639268097, 1467945251640808111, 1467945251640979224, 1467945251640998236,
  1467945251641000349, 1467945251641000583, 1467945251641000609, 1467945251641000612,
  1467945251641000613,
]

// At max_angle, the terms after these add up to less than one unit.
const term_count = 336

// The first coefficient is a quarter, and it's the largest.
type Coefficient = u64 where it <= 1 << 60

const coefficients: List<Coefficient> = List.filled_by(term_count, n => {
  Coefficient(beta_over_pi[min(n, beta_over_pi.size - 1)] / u64(2 * n + 1))
})

// A number from 0 up to 1, in units of 2^-64.
type Fraction = u64

// t is at most 0.9451, so t² is under 0.9. That keeps the series' sum below ten times its largest
// coefficient, which fits in 64 bits.
const max_square: Fraction = 16_602_069_666_338_596_454
const max_sum: u64 = 10 << 60

fn fraction_of_right_angle(angle: Angle) -> Fraction {
  claim result == angle * (1 << 64) / right_angle

  (quotient, _) = U128 { high: u64(angle) }.divmod(U128 { low: right_angle }) else never
  quotient.low
}

// Multiplies in 128 bits, and rounds down.
fn times(amount: u64, fraction: Fraction) -> u64 {
  claim result == scaled(amount, fraction)

  u128.mul_wide(amount, fraction).high
}

// Returns how far from the equator the angle is drawn. It may be a few units too small.
pub fn distance(angle: Angle) -> u64 {
  claim result == series(angle)

  t = fraction_of_right_angle(angle)
  square = times(t, t)
  prove square <= max_square

  var sum: u64 = 0
  for n in reverse 0..coefficients.size {
    invariant sum <= max_sum and sum == terms_from(n, square)

    sum = coefficients[n] + times(sum, square)
  }

  times(sum, t)
}

// ## Proofs

pub proof fn distance_never_shrinks(near: Angle, far: Angle) {
  require near <= far
  claim distance(near) <= distance(far)

  (a, b) = (near * (1 << 64) / right_angle, far * (1 << 64) / right_angle)

  // The square has grown, and so has every term.
  scaled_grows(a, a, b, b)
  terms_grow(0, scaled(a, a), scaled(b, b))

  // Both factors of the last product have grown.
  scaled_grows(terms_from(0, scaled(a, a)), a, terms_from(0, scaled(b, b)), b)
}

const max_distance: u64 = distance(max_angle)

// The map's edge is half of its height from the equator.
pub proof fn stays_on_map(angle: Angle) {
  claim distance(angle) < 1 << (distance_bits - 1)

  distance_never_shrinks(angle, max_angle)
  prove distance(max_angle) == max_distance
}

// `distance` on unbounded integers, where nothing can overflow.
spec fn series(angle: Int) -> Int {
  t = angle * (1 << 64) / right_angle
  scaled(terms_from(0, scaled(t, t)), t)
}

spec fn terms_from(n: Int, square: Int) -> Int {
  decreases coefficients.size - n

  if n < 0 or n >= coefficients.size { return 0 }
  coefficients[n] + scaled(terms_from(n + 1, square), square)
}

spec fn scaled(amount: Int, fraction: Int) -> Int { amount * fraction / (1 << 64) }

proof fn terms_grow(n: Int, small: Int, large: Int) {
  require 0 <= n, 0 <= small <= large
  decreases coefficients.size - n
  claim 0 <= terms_from(n, small) <= terms_from(n, large)

  if n < coefficients.size {
    terms_grow(n + 1, small, large)

    // The later terms and the square have both grown, and so has their product.
    scaled_grows(terms_from(n + 1, small), small, terms_from(n + 1, large), large)
  }
}

proof fn scaled_grows(amount: Int, fraction: Int, larger_amount: Int, larger_fraction: Int) {
  require 0 <= amount <= larger_amount, 0 <= fraction <= larger_fraction
  claim 0 <= scaled(amount, fraction) <= scaled(larger_amount, larger_fraction)
}

import math

// A pixel at zoom 24 is 2^30 units, so this is under a thirty-millionth of one.
const max_error = 32

// These are floor(2^62 · asinh(tan(angle)) / 2π), worked out to 60 digits by Python's mpmath.
const true_distances: [(Angle, Int)] = [
  (0, 0),
  (1, 1281023894),
  (2, 2562047788),
  (1_000, 1281023894008),
  (10_000_000, 12810889359931122),
  (100_000_000, 128757756826284856),
  (300_000_000, 403175673136200971),
  (450_000_000, 646904085993567218),
  (515_007_292, 772202420407667115),
  (600_000_000, 966611045700951505),
  (665_600_000, 1154425274530093380),
  (800_000_000, 1788137913190674147),
  (850_000_000, 2298289460495472100),
  (850_511_286, 2305842982513190210),
  (850_511_287, 2305842997362758946),
]

test "a distance is at most a few units short of the true one" {
  for (angle, truth) in true_distances { expect 0 <= truth - Int(distance(angle)) <= max_error }
}

// Floats are only good to about 2^-48 of the map's height near its edge.
test "a distance agrees with the usual formula in floats" (angle: Angle) {
  radians = (F64(angle) / 1e7).to_radians()
  expected = (radians.tan() + 1.0 / radians.cos()).ln() / math.tau
  expect (F64(distance(angle)) / 2.0.powi(62) - expected).abs() < 2.0.powi(-48)
}

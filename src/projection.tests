const middle = 1 << 31
const last = (1 << 32) - 1

// Python's mpmath worked these out from the usual formula, to 60 digits.
test "known places are on the right pixel" {
  expect project(515_007_292, -1_246_254) == WorldPixel { x: 2_145_996_809, y: 1_428_314_101 }
  expect project(-338_567_844, 1_512_152_967) == WorldPixel { x: 3_951_552_409, y: 2_577_203_959 }
  expect project(-229_519_160, -432_104_870) == WorldPixel { x: 1_631_962_457, y: 2_428_942_380 }
  expect project(782_232_000, 156_267_000) == WorldPixel { x: 2_333_917_440, y: 594_619_350 }
  expect project(-778_460_000, 1_666_760_000) == WorldPixel { x: 4_136_005_784, y: 3_678_639_859 }
}

test "the equator and the prime meridian belong to the pixel south and east of them" {
  expect project(0, 0) == WorldPixel { x: middle, y: middle }
  expect project(1, -1) == WorldPixel { x: middle - 2, y: middle - 2 }
  expect project(-1, 1) == WorldPixel { x: middle + 1, y: middle + 1 }
}

test "the two sides of the 180th meridian are the first and last columns" {
  expect project(0, -1_800_000_000).x == 0
  expect project(0, 1_799_999_999).x == last - 1
  expect project(0, 1_800_000_000).x == last
}

test "only latitudes beyond the limit are clamped" {
  expect project(850_511_287, 0).y == 11 and project(-850_511_287, 0).y == last - 11

  beyond = each(850_511_288, 899_999_999, 900_000_000)
  expect project(beyond, 0).y == 0 and project(-beyond, 0).y == last
}

// Of all latitudes, these come nearest to a row's edge, within a billionth of a pixel or so. The
// first three are just past it, and so are one row short of the true formula's (see NOTES.md).
// They're here because saved points have their pixels stored, so the rounding mustn't drift.
test "the closest calls are rounded as they always have been" {
  (angle, rows) = each(
    (763_168_124, 1_449_457_504),
    (739_736_167, 1_340_189_841),
    (686_350_268, 1_140_145_336),
    (222_229_939, 272_039_787),
    (381_102_661, 492_462_346),
    (32_740_956, 39_082_758),
  )
  expect project(angle, 0).y == middle - 1 - rows and project(-angle, 0).y == middle + rows
}

test "north and south mirror each other" (latitude: Latitude) {
  if latitude != 0 {
    expect project(latitude, 0).y + project(-latitude, 0).y == last
  }
}

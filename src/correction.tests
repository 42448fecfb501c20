test "the dark level comes off before the factor goes on, and halves round up" {
  expect corrected(10, 255, 4 * 256, 3 * unit_factor / 2) == 9 * 256
  expect corrected(1, 255, 255, unit_factor / 2) == 1
  expect corrected(1, 255, 257, unit_factor / 2) == 0
  expect corrected(1, 255, 259, unit_factor / 2) == -1
}

test "a value is discarded just if it's saturated as shot, or its position is bad" {
  expect corrected(255, 255, 200 * 256, unit_factor) == discarded
  expect corrected(9, 255, bad, unit_factor) == discarded
  expect corrected(9, 255, 0, bad) == discarded
  expect corrected(9, 255, 0, 0) == 0
  expect corrected(65_534, 65_535, 0, 8 * unit_factor) == 8 * 65_534 * 256
  expect corrected(0, 65_535, 65_534 * 256, 8 * unit_factor) == -8 * 65_534 * 256
}

test "a row can reach past either end of the sensor" {
  levels = PerPosition { listed: List.filled_by(each(0, 3, 32, 40), at => at), elsewhere: -1 }
  for start in -40..50 {
    for k, level in levels.row_at(start) {
      expect level == if 0 <= start + k < levels.listed.size { start + k } else { -1 }
    }
  }
}

const no_darks = PerPosition<Level> { elsewhere: 0 }

test "a response of exactly an eighth of the rounded mean is still good" {
  expect factors_from([10, 150], no_darks) == [8 * unit_factor, 34_953]
  expect factors_from([10, 115, 116], no_darks)[0] == 8 * unit_factor
  expect factors_from([10, 151], no_darks) == [bad, 35_155]
}

test "only responses above 0 count toward the mean" {
  dark_levels = PerPosition<Level> { listed: [0, bad, 50, 60, 50], elsewhere: bad }
  expect factors_from([bad, 50, 50, 50, 51], dark_levels) == [bad, bad, bad, bad, unit_factor]
  expect factors_from([bad, 50, 50, 50, 50], dark_levels) == [bad; 5]
}

test "a response far above the mean has a factor of 0" {
  var flats = List<Level>.filled(400_000, 1)
  flats[0] = max_mean
  expect factors_from(flats, no_darks)[0] == 0
}

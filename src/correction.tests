test "the dark level comes off before the factor goes on, and halves round up" {
  expect corrected(10, 255, 4 * 256, 3 * unit_factor / 2) == 9 * 256
  expect corrected(1, 255, 255, unit_factor / 2) == 1
  expect corrected(1, 255, 257, unit_factor / 2) == 0
  expect corrected(1, 255, 259, unit_factor / 2) == -1
}

test "a value is discarded just if it's saturated as shot, or its position is bad" {
  expect corrected(255, 255, 200 * 256, unit_factor) == discarded
  expect corrected(9, 255, bad, unit_factor) == discarded
  expect corrected(9, 255, 0, bad) == discarded
  expect corrected(9, 255, 0, 0) == 0
  expect corrected(65_534, 65_535, 0, 8 * unit_factor) == 8 * 65_534 * 256
  expect corrected(0, 65_535, 65_534 * 256, 8 * unit_factor) == -8 * 65_534 * 256
}

test "a row can reach past either end of the sensor" {
  levels = PerPosition { listed: List.filled_by(each(0, 3, 32, 40), at => at), elsewhere: -1 }
  for start in -40..50 {
    for k, level in levels.row_at(start) {
      expect level == if 0 <= start + k < levels.listed.size { start + k } else { -1 }
    }
  }
}

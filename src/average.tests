import random
import ./plain

const usual = Rules { saturation: 1000, trim: 1, min_frames: 1 }

// Returns the count and the mean of a pixel with these values.
fn of_pixel(values: [u16], rules: Rules = usual) -> (Int, Int) {
  var rows = values.map(value => [value; lanes])
  averages = of_rows(edit rows, Network(values.size), rules)
  (Int(averages.counts[0]), Int(averages.means[0]))
}

test "the extremes are dropped, and fractions of a count are kept" {
  expect of_pixel([900, 10, 0, 11]) == (2, 10 * 256 + 128)
  expect of_pixel([0, 0, 0, 1, 1]) == (3, 85)
  expect of_pixel([7, 7, 7, 7]) == (2, 7 * 256)
}

test "saturated values are discarded before the extremes are chosen" {
  expect of_pixel([1000, 1, outside, 2, 999]) == (1, 2 * 256)
  expect of_pixel([outside, 65_534], Rules { saturation: 65_535, trim: 0, min_frames: 1 })
    == (1, 65_534 * 256)
}

test "too few values give no average" {
  expect of_pixel([]) == (0, 0)
  expect of_pixel([5, 6, 1000]) == (0, 0)
  expect of_pixel([5, 6, 7], Rules { ..usual, trim: 32_767 }) == (0, 0)
  expect of_pixel([5, 6, 7], Rules { ..usual, min_frames: 2 }) == (0, 0)
  expect of_pixel([5, 6, 7, 8], Rules { ..usual, min_frames: 2 }) == (2, 6 * 256 + 128)
}

test "a dark speck over a saturated pixel isn't taken for its value" {
  expect of_pixel([1000, 1000, 3, 1000, 1000]) == (0, 0)
}

test "the longest burst of the brightest values doesn't overflow" {
  rows = List.filled(network.max_inputs, [u16(65_534); lanes])
  averages = of_sorted_rows(rows, Rules { saturation: 65_535, trim: 0, min_frames: 1 })
  expect averages == Averages { counts: [32_767; lanes], means: [65_534 * 256; lanes] }
  expect of_usable_rows(rows) == averages
}

test "dividing floats rounds as dividing integers does" (whole: u16, rest: u16, size: MinFrames) {
  sum = min(Int(whole) * size + Int(rest) % size, 65_535 * size)
  expect mean(u32(sum), u16(size)) == (2 * 256 * sum + size) / (2 * size)
}

test "exact halves, and the quotients nearest to them, are rounded right" {
  size = each(512, 1536, 25_088, 32_256, 32_767)
  whole = each(0, 65_534)
  for sum in whole * size..(whole + 1) * size {
    expect mean(u32(sum), u16(size)) == (2 * 256 * sum + size) / (2 * size)
  }
}

expect mean(1, 512) == 1
expect mean(1, 513) == 0

fn expect_plain(averages: Averages, rows: [Row<u16>], rules: Rules) {
  for k in 0..lanes {
    expected = plain.average_of(rows.map(row => row[k]), rules)
    expect averages.counts[k] == (expected?.count else 0)
    expect averages.means[k] == (expected?.mean else 0)
  }
}

test "every lane matches a plain sort, in any order" (size: u8, saturation: Saturation, seed: u64) {
  var rng = random.new(seed), rows = List.filled(size % 40, [u16(0); lanes])
  rules = Rules { saturation, trim: rng.below(4), min_frames: 1 + rng.below(4) }
  for edit row in rows {
    for edit value in row {
      value = [0, saturation - 1, saturation, outside, u16(rng.below(saturation))][rng.below(5)]
    }
  }

  var shuffled = copy rows
  rng.shuffle(edit shuffled)
  expect_plain(of_rows(edit shuffled, Network(rows.size), rules), rows, rules)
}

test "specks can't pull a pixel outside its clean values" (clean: [u8; 7], specks: [u16; 2]) {
  values = clean.map(value => u16(value)) + specks
  (count, found) = of_pixel(values, Rules { ..usual, trim: 2 })
  expect count >= 3
  expect clean.any(value => 256 * Int(value) <= found)
  expect clean.any(value => 256 * Int(value) >= found)
}

test "a block with nothing to discard matches a plain sort" (size: u8, seed: u64) {
  var rng = random.new(seed), rows = List.filled(size % 40, [u16(0); lanes])
  rules = Rules { saturation: 65_535, trim: rng.below(6), min_frames: 1 + rng.below(4) }
  for edit row in rows {
    for edit value in row { value = u16(rng.below(65_535)) }
  }

  var sorted = copy rows
  expect_plain(of_rows(edit sorted, Network(rows.size), rules), rows, rules)
}

test "the last frames alone can be just enough" {
  expect of_pixel([1000, 1000, 4, 5, 6]) == (1, 5 * 256)
  expect of_pixel([1000, 1000, 1000, 5, 6]) == (0, 0)
}

fn of_corrected_pixel(values: [Corrected], rules: Rules = usual) -> (Int, Int) {
  var rows = List<Row<Corrected>>()
  for value in values { rows.push([value; lanes]) }
  averages = of_corrected_rows(edit rows, Network(values.size), rules)
  (Int(averages.counts[0]), Int(averages.means[0]))
}

test "corrected values can be negative or above saturation, and their halves round up" {
  expect of_corrected_pixel([-900, -3, -2, 0]) == (2, -2)
  expect of_corrected_pixel([-900, -3, -3, -2, 0]) == (3, -3)
  expect of_corrected_pixel([discarded, 0, 900_000, 900_001, discarded - 1]) == (2, 900_001)
  expect of_corrected_pixel([5, discarded, 6]) == (0, 0)
}

test "every lane of corrected values matches a plain sort" (size: u8, seed: u64) {
  var rng = random.new(seed), rows = List<Row<Corrected>>.filled(size % 70, [0; lanes])
  rules = Rules { ..usual, trim: rng.below(4), min_frames: 1 + rng.below(4) }
  for edit row in rows {
    for k, edit value in row {
      any_value = rng.below(2 * max_corrected) - max_corrected
      value = i32([max_corrected - 1, discarded, -max_corrected, any_value][rng.below(1 + k % 4)])
    }
  }

  var sorted = copy rows
  averages = of_corrected_rows(edit sorted, Network(rows.size), rules)
  for k in 0..lanes {
    usable = rows.map(row => Int(row[k])).filter(value => value != discarded)
    expected = plain.trimmed_average(usable, rules)
    expect averages.counts[k] == (expected?.count else 0)
    expect averages.means[k] == (expected?.mean else 0)
  }
}

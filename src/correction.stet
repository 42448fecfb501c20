// Takes the sensor's dark level and uneven response out of a light's values.
import ./average { Corrected, discarded, fractions, max_mean }
import ./model
import ./network { Network, Row, lanes }

// Stands for the dark level or the factor of a bad position. 0 can't, since either can really be 0.
pub const bad = -1

// The average of a set of darks or flats, in `fractions`.
pub type Level = i32 where bad <= it <= max_mean

pub const unit_factor = 65_536
pub type Factor = i32 where bad <= it <= 8 * unit_factor

// A number for each position on the sensor. None is listed if they're all the same.
pub data PerPosition<T: Plain> { listed: List<T> = [], elsewhere: T }

inline fn PerPosition.at(self, position: Int) -> T { @listed.get(position) else @elsewhere }

pub spec fn PerPosition.value_at(self, position: Int) -> T {
  if 0 <= position < @listed.size { @listed[position] } else { @elsewhere }
}

inline fn PerPosition.row_at(self, position: Int) -> Row<T> {
  claim every k in 0..lanes { identical(result[k], @value_at(position + k)) }

  var row = [@elsewhere; lanes]
  if 0 <= position <= @listed.size - lanes {
    for k in 0..lanes { row[k] = @listed[position + k] }
  } else if not @listed.is_empty() {
    for k in 0..lanes { row[k] = @at(position + k) }
  }

  row
}

// Takes the flats' average at each position, and returns the factors that even out their response.
pub fn factors_from(flats: [Level], dark_levels: PerPosition<Level>) -> List<Factor> {
  spec responses =
    range_list(0, flats.size).map(at => model.response(flats[at], dark_levels.value_at(at)))
  claim result.size == flats.size
  claim every at, factor in result {
    factor == model.factor_for(responses[at], model.mean_response(responses))
  }

  var sum = 0, count = 0
  for position, flat in flats {
    spec positive = responses[..position].filter(earlier => earlier > 0)

    invariant sum == positive.sum() and count == positive.size

    found = response(flat, dark_levels.at(position))
    sum += found
    count += Int(found > 0)
  }

  if count == 0 { return List.filled(flats.size, bad) }
  mean = (2 * sum + count) / (2 * count)
  List.filled_by(flats.size, at => factor_for(response(flats[at], dark_levels.at(at)), mean))
}

// It's 0 where the response is missing or isn't above 0.
inline fn response(flat: Level, dark_level: Level) -> Int {
  if flat == bad or dark_level == bad { 0 } else { max(flat - dark_level, 0) }
}

inline fn factor_for(found: Int, mean: Int) -> Factor {
  if found == 0 or 8 * found < mean { return bad }
  i32((2 * unit_factor * mean + found) / (2 * found))
}

// What one burst's values are corrected with.
pub data Correction {
  dark_levels: PerPosition<Level>,
  factors: Frozen<PerPosition<Factor>>,
  shifts: List<Int>,  // For each frame, how far a pixel's position on the sensor is from its own.
  sorter: Network<Corrected>,
}

pub spec fn Correction.at(self, position: Int, value: u16, saturation: u16) -> Corrected? {
  opaque

  claim result != some(discarded)

  model.corrected(value, saturation, @dark_levels.value_at(position), @factors.value_at(position))
}

// Corrects the value that each frame has for a pixel of the picture.
pub spec fn Correction.of_pixel(self, pixel: Int, values: [u16], saturation: u16) -> [Corrected?] {
  opaque

  claim result.size == values.size
  claim every frame in 0..values.size {
    result[frame] == @at(pixel + (@shifts.get(frame) else 0), values[frame], saturation)
  }

  range_list(0, values.size)
    .map(frame => @at(pixel + (@shifts.get(frame) else 0), values[frame], saturation))
}

// Corrects each frame's row, for the picture's pixels from `first` on.
pub simd fn Correction.apply(
  self,
  rows: [Row<u16>],
  first: Size,
  saturation: u16,
  edit results: [Row<Corrected>],
) {
  require rows.size == @shifts.size, results.size == rows.size
  claim every frame in 0..rows.size {
    every k in 0..lanes {
      results[frame][k]
        == (@at(first + k + @shifts[frame], rows[frame][k], saturation) else discarded)
    }
  }

  for frame, row in rows {
    position = first + @shifts[frame]
    dark_levels = @dark_levels.row_at(position)
    factors = @factors.row_at(position)
    for k in 0..lanes {
      results[frame][k] = corrected(row[k], saturation, dark_levels[k], factors[k])
    }
  }
}

inline fn corrected(value: u16, saturation: u16, dark_level: Level, factor: Factor) -> Corrected {
  claim result == (model.corrected(value, saturation, dark_level, factor) else discarded)

  light = i32(value) * fractions - dark_level
  scaled = i32((Int(light) * Int(factor) + unit_factor / 2) >> 16)
  if (value < saturation) & (dark_level != bad) & (factor != bad) { scaled } else { discarded }
}

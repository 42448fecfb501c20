// The slow and obvious version that the tests compare the program with. It's written from the rules
// in README.md, and calls none of the program's code.
import ./average { Rules }
import ./pgm { Shape }
import ./shift { Offset }

pub data Average { count: Int, mean: Int }

// Takes one pixel's values from the frames that cover it.
pub fn average_of(values: [u16], rules: Rules) -> Average? {
  usable = values.filter(value => value < rules.saturation)
  trimmed_average(usable.map(value => 256 * Int(value)), rules)
}

// Takes usable values, in 256ths.
pub fn trimmed_average(values: [Int], rules: Rules) -> Average? {
  count = values.size - 2 * rules.trim
  if count < rules.min_frames { return none }
  Average { count, mean: rounded(values.sorted()[rules.trim..rules.trim + count].sum(), count) }
}

// Returns what a shifted frame has for a pixel of the picture, or none if it doesn't cover it.
pub fn sample_at(frame: [u16], shape: Shape, offset: Offset, pixel: Int) -> u16? {
  x = pixel % shape.width + offset.dx
  y = pixel / shape.width + offset.dy
  if 0 <= x < shape.width and 0 <= y < shape.height { frame[y * shape.width + x] } else { none }
}

// A frame, with its exposure in thousandths of a second.
pub data Shot { samples: List<u16>, millis: Int, offset: Offset, kind: Kind = :light }

pub type Kind = light | dark | flat

// A marked pixel has no value.
pub data Pixel { value: Int?, count: Int }

// Takes only lights, and has the rules from before there were darks and flats.
pub fn combine(shots: [Shot], shape: Shape, rules: Rules, black: Int) -> List<Pixel> {
  times = Set.of(shots.map(shot => shot.millis)).keys().sorted().reversed()
  List.filled_by(shape.width * shape.height, pixel => {
    for millis in times {
      values = shots.filter_map(shot => {
        if shot.millis == millis {
          sample_at(shot.samples, shape, shot.offset, pixel)
        } else {
          none
        }
      })

      found = average_of(values, rules) else continue
      gain = rounded(times[0] * 65_536, millis)
      return Pixel { value: rounded((found.mean - 256 * black) * gain, 65_536), count: found.count }
    }

    Pixel { value: none, count: 0 }
  })
}

// A set's average at each position on the sensor.
fn set_average(set: [Shot], rules: Rules) -> List<Int?> {
  List.filled_by(set[0].samples.size, at => {
    average_of(set.map(shot => shot.samples[at]), Rules { ..rules, min_frames: 1 })?.mean
  })
}

fn dark_levels(shots: [Shot], millis: Int, rules: Rules, black: Int) -> List<Int?> {
  darks = shots.filter(shot => shot.kind is :dark and shot.millis == millis)
  if darks.is_empty() { return List.filled(shots[0].samples.size, some(256 * black)) }
  set_average(darks, rules)
}

// There's none where the flats make a position bad.
pub fn factors(shots: [Shot], rules: Rules, black: Int) -> List<Int?> {
  flats = shots.filter(shot => shot.kind is :flat)
  if flats.is_empty() { return List.filled(shots[0].samples.size, some(65_536)) }
  levels = set_average(flats, rules)
  darks = dark_levels(shots, flats[0].millis, rules, black)
  responses = List<Int?>.filled_by(levels.size, at => (try levels[at]) - (try darks[at]))
  positive = responses.filter_map(response => response).filter(response => response > 0)
  responses.map(found => {
    response = try found
    if response <= 0 { return none }
    m = rounded(positive.sum(), positive.size)
    if F64(response) < F64(m) / 8.0 { none } else { some(rounded(65_536 * m, response)) }
  })
}

pub fn correct_and_combine(shots: [Shot], shape: Shape, rules: Rules, black: Int) -> List<Pixel> {
  lights = shots.filter(shot => shot.kind is :light)
  times = Set.of(lights.map(shot => shot.millis)).keys().sorted().reversed()
  darks = times.map(millis => dark_levels(shots, millis, rules, black))
  multipliers = factors(shots, rules, black)
  positions = List.filled_by(shape.width * shape.height, at => u16(at))
  List.filled_by(positions.size, pixel => {
    for burst, millis in times {
      var values = List<Int>()
      for shot in lights {
        at = sample_at(positions, shape, shot.offset, pixel) else continue
        dark = darks[burst][at] else continue
        factor = multipliers[at] else continue
        if shot.millis == millis and shot.samples[at] < rules.saturation {
          values.push(rounded((256 * Int(shot.samples[at]) - dark) * factor, 65_536))
        }
      }

      found = trimmed_average(values, rules) else continue
      gain = rounded(times[0] * 65_536, millis)
      return Pixel { value: rounded(found.mean * gain, 65_536), count: found.count }
    }

    Pixel { value: none, count: 0 }
  })
}

// 10 * log2(1 + b) is log2((256 + value) ^ 10) - 80, so this counts that power's bits.
pub fn grey(stored: Int?) -> u8 {
  value = stored else return 255
  var digits: List<u32> = [1]
  for _ in 0..10 {
    var carry: i128 = 0
    for edit digit in digits {
      carry += i128(digit) * (i128(max(value, 0)) + 256)
      digit = u32(carry % (1 << 32))
      carry /= 1 << 32
    }

    while carry > 0 {
      digits.push(u32(carry % (1 << 32)))
      carry /= 1 << 32
    }
  }

  highest = digits.size - 1
  u8(min(32 * highest + digits[highest].bit_width() - 1 - 80, 254))
}

// Divides, and rounds halves up.
fn rounded(above: Int, below: Int) -> Int { (2 * above + below).floor_div(2 * below) }

// README.md's rules for one pixel, with a plain sort. The claims compare the program with these, so
// they call none of its code. None of this is compiled.
part proofs/model

import ./average { Corrected, Rules }
import ./correction { Factor, Level }
import ./network { max_inputs }
import ./pgm { Header, Shape }
import ./proofs/batcher { is_ascending }
import ./shift { Offset }

// Which of a shifted frame's pixels belongs at a pixel of the picture, if any does.
pub spec fn source(shape: Shape, offset: Offset, pixel: Int) -> Int? {
  opaque

  x = pixel % shape.width + offset.dx
  y = pixel / shape.width + offset.dy
  if pixel / shape.width < shape.height and 0 <= x < shape.width and 0 <= y < shape.height {
    y * shape.width + x
  } else {
    none
  }
}

// One pixel of a PGM file. A byte that's missing counts as 0, but no read of one succeeds.
pub spec fn sample(file: [u8], header: Header, pixel: Int) -> u16 {
  if header.max_value < 256 { return file.get(header.size + pixel) else 0 }
  at = header.size + 2 * pixel
  u16(256 * Int(file.get(at) else 0) + Int(file.get(at + 1) else 0))
}

// The values that are averaged, out of all that one burst has for a pixel. It's empty if there are
// too few.
pub spec fn kept(values: [u16], rules: Rules) -> [u16] {
  trimmed(values.filter(value => value < rules.saturation), rules)
}

pub spec fn trimmed<T: Ordered + Plain>(values: [T], rules: Rules) -> [T] {
  usable = values.sorted()
  if usable.size - 2 * rules.trim < rules.min_frames { return [] }
  usable[rules.trim..usable.size - rules.trim]
}

// In 256ths of a count, with halves rounded up. It's 0 if there are no values.
pub spec fn mean(sum: Int, count: Int) -> Int {
  if count <= 0 { 0 } else { (2 * 256 * sum + count) / (2 * count) }
}

// What the picture and the map hold.
pub spec data Pixel { value: Int, count: Int }

pub spec fn marked() -> Pixel { Pixel { value: -(1 << 63), count: 0 } }

// Takes black from a mean, and brings it to the longest exposure by a gain in 65,536ths.
pub spec fn scaled(level: Int, black: Int, gain: Int) -> Int {
  ((level - 256 * black) * gain + 32_768).floor_div(65_536)
}

// The pixel that one burst would give.
pub spec fn from_burst(values: [u16], rules: Rules, black: Int, gain: Int) -> Pixel {
  left = kept(values, rules)
  if left.size == 0 { return marked() }
  Pixel { value: scaled(mean(left.sum(), left.size), black, gain), count: left.size }
}

// Divides, with halves rounded up. A mean of no values is 0.
pub spec fn rounded(above: Int, below: Int) -> Int {
  if below <= 0 { 0 } else { (2 * above + below).floor_div(2 * below) }
}

// Takes what a set of darks or flats has at one position. Here and below, -1 means that it's bad.
pub spec fn set_average(values: [u16], rules: Rules) -> Int {
  left = kept(values, Rules { ..rules, min_frames: 1 })
  if left.size == 0 { -1 } else { mean(left.sum(), left.size) }
}

// One that's missing counts as 0, which is as bad.
pub spec fn response(flat_average: Int, dark_level: Int) -> Int {
  if flat_average == -1 or dark_level == -1 { 0 } else { flat_average - dark_level }
}

pub spec fn mean_response(responses: [Int]) -> Int {
  positive = responses.filter(found => found > 0)
  rounded(positive.sum(), positive.size)
}

pub spec fn factor_for(found: Int, m: Int) -> Int {
  if found <= 0 or 8 * found < m { -1 } else { rounded(65_536 * m, found) }
}

// A light's value in 256ths, or none if it's discarded.
pub spec fn corrected(
  value: u16,
  saturation: u16,
  dark_level: Level,
  factor: Factor,
) -> Corrected? {
  if value >= saturation or dark_level == -1 or factor == -1 { return none }
  i32(rounded((256 * value - dark_level) * factor, 65_536))
}

pub spec fn kept_corrected(values: [Corrected?], rules: Rules) -> [Corrected] {
  trimmed(values.filter_map(value => value), rules)
}

// The pixel that one burst would give, if it has darks or there are flats.
pub spec fn from_corrected(values: [Corrected?], rules: Rules, gain: Int) -> Pixel {
  left = kept_corrected(values, rules)
  if left.size == 0 { return marked() }
  Pixel { value: scaled(rounded(left.sum(), left.size), 0, gain), count: left.size }
}

// Takes what each burst would give, with the longest exposure first.
pub spec fn combined(pixels: [Pixel]) -> Pixel {
  pixels.first_where(pixel => pixel.count > 0) else marked()
}

// Whether 10 * log2(1 + b) is at least this grey. Both sides are raised, to keep it in integers.
pub spec fn reaches(stored: Int, grey: Int) -> Bool {
  (256 + max(stored, 0)).power(10) >= 2.power(80 + grey)
}

// Whether this is the preview's grey for a pixel of the picture.
pub spec fn is_grey_of(stored: Int, grey: Int) -> Bool {
  if stored == marked().value { return grey == 255 }
  0 <= grey <= 254 and reaches(stored, grey) and (grey == 254 or not reaches(stored, grey + 1))
}

// Rule 1. No saturated value is averaged.
pub proof fn kept_values_are_usable(values: [u16], rules: Rules) {
  require values.size <= max_inputs
  claim every value in kept(values, rules) { value < rules.saturation }
}

// Nor does one count as an extreme, so its frame might as well not be there.
pub proof fn saturated_values_are_ignored(earlier: [u16], value: u16, later: [u16], rules: Rules) {
  require earlier.size + later.size < max_inputs, value >= rules.saturation
  claim kept(earlier + [value] + later, rules) == kept(earlier + later, rules)
}

// Rule 2. The order of a burst's frames doesn't matter.
pub proof fn order_is_ignored(
  values: [u16],
  reordered: [u16],
  rules: Rules,
  black: Int,
  gain: Int,
) {
  require values.size <= max_inputs, is_permutation(values, reordered)
  claim from_burst(values, rules, black, gain) == from_burst(reordered, rules, black, gain)

  prove values.filter(value => value < rules.saturation).sorted()
    == reordered.filter(value => value < rules.saturation).sorted()
}

// Rule 5. If a burst gives a pixel, it's within the range of that burst's own usable clean values,
// whether the specks are dark, bright or saturated.
pub proof fn specks_stay_in_range(
  clean: [u16],
  specks: [u16],
  low: u16,
  high: u16,
  rules: Rules,
  black: Int,
  gain: Int,
) {
  require clean.size + specks.size <= max_inputs, specks.size <= rules.trim, gain > 0
  require every value in clean { value >= rules.saturation or low <= value <= high }

  spec pixel = from_burst(clean + specks, rules, black, gain)
  claim if pixel.count > 0 {
    scaled(256 * low, black, gain) <= pixel.value <= scaled(256 * high, black, gain)
  }

  left = kept(clean + specks, rules)
  if left.size > 0 {
    specks_are_trimmed(clean, specks, low, high, rules)
    mean_is_in_range(left, low, high)
  }
}

// Rule 5. Light shows if the values that are kept average a 512th of a count above black.
pub proof fn faint_light_is_kept(values: [u16], rules: Rules, black: u16, gain: Int) {
  require values.size <= max_inputs, gain >= 65_536

  spec left = kept(values, rules)
  claim if left.size > 0 and 512 * (left.sum() - black * left.size) >= left.size {
    from_burst(values, rules, black, gain).value > 0
  }
}

// Rule 1, with corrections. The frame might as well not be there.
pub proof fn discarded_values_are_ignored(
  earlier: [Corrected?],
  value: u16,
  dark_level: Level,
  factor: Factor,
  later: [Corrected?],
  rules: Rules,
) {
  require earlier.size + later.size < max_inputs
  require value >= rules.saturation or dark_level == -1 or factor == -1
  claim kept_corrected(
    earlier + [corrected(value, rules.saturation, dark_level, factor)] + later,
    rules,
  ) == kept_corrected(earlier + later, rules)
}

// Rule 2, for corrected values.
pub proof fn corrected_order_is_ignored(
  values: [Corrected?],
  reordered: [Corrected?],
  rules: Rules,
  gain: Int,
) {
  require values.size <= max_inputs, is_permutation(values, reordered)
  claim from_corrected(values, rules, gain) == from_corrected(reordered, rules, gain)

  usable_values_are_reordered(values, reordered)
  prove values.filter_map(value => value).sorted() == reordered.filter_map(value => value).sorted()
}

// Rule 2, for darks and flats.
pub proof fn set_order_is_ignored(values: [u16], reordered: [u16], rules: Rules) {
  require values.size <= max_inputs, is_permutation(values, reordered)
  claim set_average(values, rules) == set_average(reordered, rules)

  prove values.filter(value => value < rules.saturation).sorted()
    == reordered.filter(value => value < rules.saturation).sorted()
}

// Rule 5, for corrected values.
pub proof fn corrected_specks_stay_in_range(
  clean: [Corrected?],
  specks: [Corrected?],
  low: Corrected,
  high: Corrected,
  rules: Rules,
  gain: Int,
) {
  require clean.size + specks.size <= max_inputs, specks.size <= rules.trim, gain > 0
  require every item in clean {
    if item is some(value) { low <= value <= high }
  }

  spec pixel = from_corrected(clean + specks, rules, gain)
  claim if pixel.count > 0 { scaled(low, 0, gain) <= pixel.value <= scaled(high, 0, gain) }

  left = kept_corrected(clean + specks, rules)
  if left.size > 0 {
    strays_are_trimmed((clean + specks).filter_map(value => value), low, high, rules)
    corrected_mean_is_in_range(left, low, high)
  }
}

// Rule 7. A pattern that's in all of a set's values is in its average, with no error from rounding.
pub proof fn pattern_is_in_the_average(values: [u16], raised: [u16], pattern: u16, rules: Rules) {
  require values.size <= max_inputs, raised.size == values.size
  require every at in 0..values.size {
    is_raised(values[at], raised[at], pattern, rules.saturation)
  }

  spec level = set_average(values, rules)
  claim set_average(raised, rules) == if level == -1 { -1 } else { level + 256 * pattern }

  sorted_values_are_raised(values, raised, pattern, rules.saturation)
  left = kept(values, Rules { ..rules, min_frames: 1 })
  mean_is_raised(left, kept(raised, Rules { ..rules, min_frames: 1 }), pattern)
}

// So it cancels, in a light's value and in the flats' response.
pub proof fn pattern_cancels(
  value: u16,
  raised: u16,
  pattern: u16,
  saturation: u16,
  level: Level,
  raised_level: Level,
  factor: Factor,
  flat_average: Size,
) {
  require is_raised(value, raised, pattern, saturation)
  require raised_level == if level == -1 { -1 } else { level + 256 * pattern }
  claim corrected(raised, saturation, raised_level, factor)
    == corrected(value, saturation, level, factor)
  claim response(flat_average + 256 * pattern, raised_level) == response(flat_average, level)
}

// Whether adding the pattern gave this value, without saturating one that was usable.
pub spec fn is_raised(value: u16, raised: u16, pattern: u16, saturation: u16) -> Bool {
  if value >= saturation {
    raised >= saturation
  } else {
    raised == value + pattern and raised < saturation
  }
}

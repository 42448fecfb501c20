// Averages each pixel's values across a group of frames, without the saturated values and the
// extremes.
part proofs/average

import ./model
import ./network { InputCount, Network, Row, Sortable, lane, lanes }
import ./proofs/batcher { is_ascending }

// Averages are kept in 256ths of a sensor count, because the outer corona can be fainter than one.
pub const fractions = 256

pub const max_mean = 65_535 * fractions

// A light's value once it's corrected, in `fractions`. No flat makes it over 8 times as large.
pub const max_corrected = 8 * max_mean
pub type Corrected = i32 where -max_corrected <= it <= max_corrected
pub Corrected is Sortable { largest = max_corrected }

// Stands for a value that's saturated as shot or at a bad position. Every other one is below it.
pub const discarded: Corrected = max_corrected

// The mean of values as they were shot is in this range too.
pub type Mean = Corrected

// Stands for a position outside a frame. No saturation level is above it, so it's discarded too.
pub const outside: u16 = 65_535

pub type Saturation = u16 where it >= 1
pub type MinFrames = Int where 1 <= it <= network.max_inputs

pub data Rules {
  saturation: Saturation,  // Values from this one up are discarded.
  trim: InputCount,        // This many of the others are dropped at each end.
  min_frames: MinFrames,   // A pixel has no average unless this many are left.
}

// The fewest frames from which a burst can give any pixel an average.
pub fn Rules.frames_needed(self) -> Int { 2 * @trim + @min_frames }

// For each lane, how many values were averaged and their mean in `fractions`, with halves rounded
// up. Both are 0 if there were too few.
pub data Averages { counts: [u16; lanes], means: [Mean; lanes] }

// Whether this lane is the average of just these values.
pub spec fn Averages.is_of(self, k: Int, values: [u16]) -> Bool {
  require 0 <= k < lanes

  @counts[k] == values.size and @means[k] == model.mean(values.sum(), values.size)
}

pub spec fn Averages.is_of_corrected(self, k: Int, values: [Corrected]) -> Bool {
  require 0 <= k < lanes

  @counts[k] == values.size and @means[k] == model.rounded(values.sum(), values.size)
}

pub spec fn without_discarded(values: [Corrected]) -> [Corrected] {
  values.filter(value => value < discarded)
}

const no_averages = Averages { counts: [0; lanes], means: [0; lanes] }

// Takes a row for each frame, and may reorder each lane's values.
pub inline fn of_rows(edit rows: [Row<u16>], sorter: Network<u16>, rules: Rules) -> Averages {
  require rows.size == sorter.inputs
  claim never panics
  claim every k in 0..lanes { result.is_of(k, model.kept(lane(old rows, k), rules)) }

  if not may_have_average(rows, rules) { return no_averages }
  sorter.sort(edit rows)
  prove every k in 0..lanes {
    model.kept(lane(old rows, k), rules)
      == kept_of_sorted(lane(rows, k), u16(rules.saturation), rules)
  } by {
    sorting_can_come_first(lane(old rows, k), lane(rows, k), u16(rules.saturation), rules)
  }

  if usable_lanes(rows[rows.size - 1], rules.saturation) == u32.max_value() {
    prove every k in 0..lanes {
      kept_of_sorted(lane(rows, k), u16(rules.saturation), rules)
        == lane(rows[rules.trim..rows.size - rules.trim], k)
    }

    of_usable_rows(rows[rules.trim..rows.size - rules.trim])
  } else {
    of_sorted_rows(rows, rules)
  }
}

// Does for corrected values what `of_rows` does for values as they were shot.
pub inline fn of_corrected_rows(
  edit rows: [Row<Corrected>],
  sorter: Network<Corrected>,
  rules: Rules,
) -> Averages {
  require rows.size == sorter.inputs
  claim never panics
  claim every k in 0..lanes {
    result.is_of_corrected(k, model.trimmed(without_discarded(lane(old rows, k)), rules))
  }

  sorter.sort(edit rows)
  prove every k in 0..lanes {
    model.trimmed(without_discarded(lane(old rows, k)), rules)
      == kept_of_sorted(lane(rows, k), discarded, rules)
  } by {
    sorting_can_come_first(lane(old rows, k), lane(rows, k), discarded, rules)
  }

  of_sorted_corrected_rows(rows, rules)
}

// The values are chosen as in `of_sorted_rows`, but their sums outgrow 32 bits.
simd fn of_sorted_corrected_rows(rows: [Row<Corrected>], rules: Rules) -> Averages {
  require rows.size <= network.max_inputs
  proved require every k in 0..lanes { is_ascending(lane(rows, k)) }
  claim every k in 0..lanes {
    result.is_of_corrected(k, kept_of_sorted(lane(rows, k), discarded, rules))
  }

  var sums = [0; lanes], counts = [u16(0); lanes]
  for at in rules.trim..rows.size - rules.trim {
    invariant every k in 0..lanes {
      adds_up_corrected(middle(lane(rows, k), discarded, rules, at), sums[k], counts[k])
    }

    row = rows[at]
    further = rows[at + rules.trim]
    for k in 0..lanes {
      invariant every j in 0..k {
        adds_up_corrected(middle(lane(rows, j), discarded, rules, at + 1), sums[j], counts[j])
      }

      proof middle_grows(lane(rows, k), discarded, rules, at)
      is_kept = further[k] < discarded
      value: i32 = row[k]
      sums[k] += Int(if is_kept { value } else { 0 })
      counts[k] += u16(if is_kept { 1 } else { 0 })
    }
  }

  var averages = no_averages
  for k in 0..lanes {
    count = Int(counts[k])
    if count >= rules.min_frames {
      averages.counts[k] = counts[k]
      averages.means[k] = i32((2 * sums[k] + count).floor_div(2 * count))
    }
  }

  averages
}

// Returns a bit for each lane.
inline fn usable_lanes(row: Row<u16>, saturation: u16) -> u32 {
  claim if result == 0 {
    every k in 0..lanes { row[k] >= saturation }
  }

  claim if result == u32.max_value() {
    every k in 0..lanes { row[k] < saturation }
  }

  var usable: u32 = 0
  for k in 0..lanes {
    usable |= if row[k] < saturation { u32(1) << k } else { 0 }
  }

  usable
}

// False if so many of the first rows have nothing usable that the rest would be too few.
inline fn may_have_average(rows: [Row<u16>], rules: Rules) -> Bool {
  proved require rows.size <= network.max_inputs
  claim if result { rows.size >= rules.frames_needed() }
  claim if not result {
    every k in 0..lanes { model.kept(lane(rows, k), rules).size == 0 }
  }

  for at in 0..=rows.size - rules.frames_needed() {
    if usable_lanes(rows[at], rules.saturation) != 0 { return true }
  }

  prove every k in 0..lanes { model.kept(lane(rows, k), rules).size == 0 } by {
    too_few_are_left(lane(rows, k), rules)
  }

  false
}

// The usual case, in which every lane averages the same rows.
inline fn of_usable_rows(rows: [Row<u16>]) -> Averages {
  require 1 <= rows.size <= network.max_inputs
  claim every k in 0..lanes { result.is_of(k, lane(rows, k)) }

  var sums = [u32(0); lanes]
  for _done, row in rows {
    invariant every k in 0..lanes { sums[k] == lane(rows, k)[.._done].sum() }

    for k in 0..lanes { sums[k] += u32(row[k]) }
  }

  count = u16(rows.size)
  var means: [Mean; lanes] = [0; lanes]
  for k in 0..lanes { means[k] = mean(sums[k], count) }
  Averages { counts: [count; lanes], means }
}

// The unusable values have sorted to the end. So a value is clear of them, and of the `trim` usable
// ones before them, just when the value `trim` rows further on is usable.
simd fn of_sorted_rows(rows: [Row<u16>], rules: Rules) -> Averages {
  require rows.size <= network.max_inputs
  proved require every k in 0..lanes { is_ascending(lane(rows, k)) }
  claim every k in 0..lanes {
    result.is_of(k, kept_of_sorted(lane(rows, k), u16(rules.saturation), rules))
  }

  saturation: u16 = rules.saturation
  var sums = [u32(0); lanes], counts = [u16(0); lanes]
  for at in rules.trim..rows.size - rules.trim {
    invariant every k in 0..lanes {
      adds_up(middle(lane(rows, k), u16(rules.saturation), rules, at), sums[k], counts[k])
    }

    row = rows[at]
    further = rows[at + rules.trim]
    for k in 0..lanes {
      invariant every j in 0..k {
        adds_up(middle(lane(rows, j), u16(rules.saturation), rules, at + 1), sums[j], counts[j])
      }

      proof middle_grows(lane(rows, k), u16(rules.saturation), rules, at)
      is_kept = further[k] < saturation
      value = row[k]

      // Neither can wrap with `max_inputs` rows, and a guard would slow the vector code.
      sums[k] = sums[k] +% u32(if is_kept { value } else { 0 })
      counts[k] = counts[k] +% u16(if is_kept { 1 } else { 0 })
    }
  }

  min_frames = u16(rules.min_frames)
  var means: [Mean; lanes] = [0; lanes]
  for k in 0..lanes {
    counts[k] = if counts[k] >= min_frames { counts[k] } else { 0 }
  }

  for k in 0..lanes {
    means[k] = if counts[k] > 0 { mean(sums[k], counts[k]) } else { 0 }
  }

  Averages { counts, means }
}

// Vectors can't divide integers, but this gives the same answer. A quotient that isn't exactly a
// half is at least 2^-16 from one, and an F64's error is below 2^-26, so adding 2^-17 more than a
// half rounds every one the right way. Lanes with one count share the division. A mean of u16s is
// never clamped, but that's the conversion that vectors have.
inline fn mean(sum: u32, count: u16) -> Mean {
  proved require 1 <= count <= network.max_inputs, sum <= 65_535 * count
  claim result == model.mean(sum, count)

  proof floats_round_as_integers(
    sum,
    count,
    u32(model.mean(sum, count)),
    u16((512 * sum + count) % (2 * count)),
  )
  scale = F64(fractions) / F64(count)
  i32((F64(sum) * scale + (0.5 + 1.0 / 131_072.0)).to_int_clamped(0, max_mean))
}

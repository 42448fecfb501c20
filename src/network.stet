// Sorting networks that sort many pixels' values at once, one pixel in each vector lane.
part proofs/network

import ./proofs/batcher { after_steps, are_runs_sorted, is_ascending, is_ready }

// How many pixels are sorted side by side, which is one vector with AVX-512.
pub const lanes = 32

// Values are sorted as they were shot, or once they're corrected, which takes twice the bits.
pub trait Sortable: Ordered + Plain { const largest: Self }

pub u16 is Sortable { largest = u16.max_value() }

// One frame's values for neighboring pixels.
pub type Row<T> = [T; lanes]

// One pixel's values.
pub spec fn lane<T: Sortable>(rows: [Row<T>], k: Int) -> [T] {
  require 0 <= k < lanes
  claim result.size == rows.size
  claim every at in 0..rows.size { result[at] == rows[at][k] }

  rows.map(row => row[k])
}

// Whether each lane has the values that it had before, in order.
pub spec fn is_sorted_from<T: Sortable>(rows: [Row<T>], before: [Row<T>]) -> Bool {
  every k in 0..lanes {
    is_ascending(lane(rows, k)) and is_permutation(lane(rows, k), lane(before, k))
  }
}

// Leaves the smaller value in row `low`, and the larger in row `high`.
data Comparator { low: u16, high: u16 } where low < high

// The most that the signed 16-bit integers of the output's map can count.
pub const max_inputs = 32_767

pub type InputCount = Int where 0 <= it <= max_inputs

// About as many rows as the processor's registers hold.
const group_size = 32

// A series of compare-and-swap steps that depends only on the number of inputs. The steps that sort
// each group of inputs are compiled in, so `comparators` has just those that merge the groups.
pub type Network<T: Sortable> { pub readonly inputs: InputCount, comparators: List<Comparator> }
  claim every comparator in @comparators { comparator.high < @inputs }
  // The comparators finish sorting any input whose groups are sorted.
  claim every xs: List<T> {
    if has_sorted_groups(xs, @inputs) { is_ascending(applied(@comparators, xs)) }
  }

spec fn has_sorted_groups<T: Sortable>(xs: [T], inputs: Int) -> Bool {
  xs.size == inputs and are_runs_sorted(xs, group_size)
}

// What these steps make of one lane.
spec fn applied<T: Sortable>(comparators: [Comparator], xs: [T]) -> [T] {
  claim result.size == xs.size
  claim is_permutation(result, xs)

  last = comparators.last() else return xs
  batcher.exchanged(applied(comparators[..comparators.size - 1], xs), last.low, last.high)
}

// Builds Batcher's odd-even merge sort, which merges sorted runs of 1, 2, 4... inputs. It leaves
// out the steps that reach past the last input, as if the missing inputs were larger than any
// other.
pub fn Network.new<T: Sortable>(inputs: InputCount) -> Network<T> {
  claim never panics

  var comparators = List<Comparator>(), run = group_size
  while run < inputs {
    invariant batcher.is_power_of_two(run) and lead_to<T>(comparators, inputs, run, run)

    var distance = run
    while distance >= 1 {
      invariant distance == 0 or (batcher.is_power_of_two(distance) and distance <= run)
      invariant lead_to<T>(comparators, inputs, run, distance)

      spec earlier = comparators
      for low in 0..inputs - distance {
        invariant every xs: List<T> {
          applied(comparators, xs) == after_steps(applied(earlier, xs), run, distance, low)
        }

        if is_compared(low, run, distance) {
          comparators.push(Comparator { low: u16(low), high: u16(low + distance) })
        }
      }

      prove every xs: List<T> {
        if has_sorted_groups(xs, inputs) { is_ready(applied(comparators, xs), run, distance / 2) }
      } by {
        batcher.layer_makes_progress(applied(earlier, xs), run, distance)
      }

      distance /= 2
    }

    run *= 2
  }

  prove every xs: List<T> {
    if has_sorted_groups(xs, inputs) { is_ascending(applied(comparators, xs)) }
  } by {
    batcher.one_run_is_all(applied(comparators, xs), run)
  }

  Network { inputs, comparators }
}

// Whether merging two runs of this length compares input `low` with the one `distance` above it.
inline fn is_compared(low: Int, run: Int, distance: Int) -> Bool {
  claim if low >= 0 and run >= 1 and distance >= 1 {
    result == batcher.compares(low, run, distance)
  }

  is_same_merge = low / (2 * run) == (low + distance) / (2 * run)
  is_same_merge and (distance == run or low / distance % 2 == 1)
}

// Sorts each lane, so that its smallest value ends up in the first row.
pub simd fn Network.sort(self, edit rows: [Row<T>]) {
  require rows.size == @inputs
  claim is_sorted_from(rows, old rows)

  for start in 0..rows.size by group_size {
    invariant start % group_size == 0 and has_groups_sorted_below(rows, old rows, start)

    spec before = rows
    edit group = rows[start..min(start + group_size, rows.size)]
    match group.size {
      0..=4 => sort_group<T, 4>(edit group)
      5..=8 => sort_group<T, 8>(edit group)
      9..=12 => sort_group<T, 12>(edit group)
      13..=16 => sort_group<T, 16>(edit group)
      17..=20 => sort_group<T, 20>(edit group)
      21..=24 => sort_group<T, 24>(edit group)
      25..=28 => sort_group<T, 28>(edit group)
      else => sort_group<T, 32>(edit group)
    }

    proof one_more_group(old rows, before, rows, start)
  }

  spec grouped = rows
  prove every k in 0..lanes { has_sorted_groups(lane(rows, k), @inputs) }

  for _done, comparator in @comparators {
    invariant every k in 0..lanes {
      lane(rows, k) == applied(@comparators[.._done], lane(grouped, k))
    }

    spec before = rows
    rows.edit_two(comparator.low, comparator.high, (edit low, edit high) => {
      for k in 0..lanes {
        (low[k], high[k]) = (min(low[k], high[k]), max(low[k], high[k]))
      }
    })

    proof lanes_are_exchanged(before, rows, comparator.low, comparator.high)
  }
}

// Runs the network for `n` inputs in registers. Any missing rows count as larger than the others.
simd fn sort_group<T: Sortable, n>(edit rows: [Row<T>]) {
  require n - 4 < rows.size <= n
  claim is_sorted_from(rows, old rows)

  var wires = [[T.largest; lanes]; n]
  for at in 0..n {
    if at <= n - 4 or at < rows.size { wires[at] = rows[at] }
  }

  spec loaded = wires
  sort_wires(edit wires)
  for at in 0..n {
    invariant every i in 0..min(at, rows.size) { rows[i] == wires[i] }

    if at <= n - 4 or at < rows.size { rows[at] = wires[at] }
  }

  prove every k in 0..lanes {
    is_ascending(lane(rows, k)) and is_permutation(lane(rows, k), lane(old rows, k))
  } by {
    batcher.padding_stays_last(lane(old rows, k), lane(loaded, k), lane(wires, k))
    prove lane(rows, k) == lane(wires, k)[..rows.size]
  }
}

// The layers are written out so that each one's loop unrolls to nothing but its comparators.
inline fn sort_wires<T: Sortable, n>(edit wires: [Row<T>; n]) {
  proved require n <= group_size
  claim is_sorted_from(wires, old wires)

  run_layer(edit wires, 1, 1)

  run_layer(edit wires, 2, 2)
  run_layer(edit wires, 2, 1)

  run_layer(edit wires, 4, 4)
  run_layer(edit wires, 4, 2)
  run_layer(edit wires, 4, 1)

  run_layer(edit wires, 8, 8)
  run_layer(edit wires, 8, 4)
  run_layer(edit wires, 8, 2)
  run_layer(edit wires, 8, 1)

  run_layer(edit wires, 16, 16)
  run_layer(edit wires, 16, 8)
  run_layer(edit wires, 16, 4)
  run_layer(edit wires, 16, 2)
  run_layer(edit wires, 16, 1)
  prove every k in 0..lanes { is_ascending(lane(wires, k)) } by {
    batcher.one_run_is_all(lane(wires, k), group_size)
  }
}

inline fn run_layer<T: Sortable, n>(edit wires: [Row<T>; n], run: Int, distance: Int) {
  proved require batcher.is_power_of_two(run), batcher.is_power_of_two(distance), distance <= run
  proved require every k in 0..lanes { is_ready(lane(wires, k), run, distance) }
  claim every k in 0..lanes { is_ready(lane(wires, k), run, distance / 2) }
  claim every k in 0..lanes { is_permutation(lane(wires, k), lane(old wires, k)) }

  for low in 0..n - distance {
    invariant every k in 0..lanes {
      lane(wires, k) == after_steps(lane(old wires, k), run, distance, low)
    }

    if is_compared(low, run, distance) {
      spec before = wires

      // One loop for both compiles to a third more instructions.
      a = wires[low]
      b = wires[low + distance]
      for k in 0..lanes { wires[low][k] = min(a[k], b[k]) }
      for k in 0..lanes { wires[low + distance][k] = max(a[k], b[k]) }
      proof lanes_are_exchanged(before, wires, low, low + distance)
    }
  }

  prove every k in 0..lanes { is_ready(lane(wires, k), run, distance / 2) } by {
    batcher.layer_makes_progress(lane(old wires, k), run, distance)
  }
}

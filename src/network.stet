// Sorting networks that sort many pixels' values at once, one pixel in each vector lane.

// How many pixels are sorted side by side, which is one vector with AVX-512.
pub const lanes = 32

// One frame's values for neighboring pixels.
pub type Row = [u16; lanes]

// Leaves the smaller value in row `low`, and the larger in row `high`.
data Comparator { low: u16, high: u16 } where low < high

// The most that the signed 16-bit integers of the output's map can count.
pub const max_inputs = 32_767

pub type InputCount = Int where 0 <= it <= max_inputs

// About as many rows as the processor's registers hold.
const group_size = 32

// A series of compare-and-swap steps that depends only on the number of inputs. The steps that sort
// each group of inputs are compiled in, so `comparators` has just those that merge the groups.
pub type Network { pub readonly inputs: InputCount, comparators: List<Comparator> }

// Builds Batcher's odd-even merge sort, which merges sorted runs of 1, 2, 4... inputs. It leaves
// out the steps that reach past the last input, as if the missing inputs were larger than any
// other.
pub fn Network.new(inputs: InputCount) -> Network {
  var comparators = List<Comparator>(), run = group_size
  while run < inputs {
    var distance = run
    while distance >= 1 {
      for low in 0..inputs - distance {
        if is_compared(low, run, distance) {
          comparators.push(Comparator { low: u16(low), high: u16(low + distance) })
        }
      }

      distance /= 2
    }

    run *= 2
  }

  Network { inputs, comparators }
}

// Whether merging two runs of this length compares input `low` with the one `distance` above it.
inline fn is_compared(low: Int, run: Int, distance: Int) -> Bool {
  is_same_merge = low / (2 * run) == (low + distance) / (2 * run)
  is_same_merge and (distance == run or low / distance % 2 == 1)
}

// Sorts each lane, so that its smallest value ends up in the first row.
pub simd fn Network.sort(self, edit rows: [Row]) {
  require rows.size == @inputs

  for start in 0..rows.size by group_size {
    edit group = rows[start..min(start + group_size, rows.size)]
    match group.size {
      0..=4 => sort_group<4>(edit group)
      5..=8 => sort_group<8>(edit group)
      9..=12 => sort_group<12>(edit group)
      13..=16 => sort_group<16>(edit group)
      17..=20 => sort_group<20>(edit group)
      21..=24 => sort_group<24>(edit group)
      25..=28 => sort_group<28>(edit group)
      else => sort_group<32>(edit group)
    }
  }

  for comparator in @comparators {
    rows.edit_two(comparator.low, comparator.high, (edit low, edit high) => {
      for k in 0..lanes {
        (low[k], high[k]) = (min(low[k], high[k]), max(low[k], high[k]))
      }
    })
  }
}

// Runs the network for `n` inputs in registers. Any missing rows count as larger than the others.
simd fn sort_group<n>(edit rows: [Row]) {
  require n - 4 < rows.size <= n

  var wires = [[u16.max_value(); lanes]; n]
  for at in 0..n {
    if at <= n - 4 or at < rows.size { wires[at] = rows[at] }
  }

  sort_wires(edit wires)
  for at in 0..n {
    if at <= n - 4 or at < rows.size { rows[at] = wires[at] }
  }
}

// The layers are written out so that each one's loop unrolls to nothing but its comparators.
inline fn sort_wires<n>(edit wires: [Row; n]) {
  run_layer(edit wires, 1, 1)

  run_layer(edit wires, 2, 2)
  run_layer(edit wires, 2, 1)

  run_layer(edit wires, 4, 4)
  run_layer(edit wires, 4, 2)
  run_layer(edit wires, 4, 1)

  run_layer(edit wires, 8, 8)
  run_layer(edit wires, 8, 4)
  run_layer(edit wires, 8, 2)
  run_layer(edit wires, 8, 1)

  run_layer(edit wires, 16, 16)
  run_layer(edit wires, 16, 8)
  run_layer(edit wires, 16, 4)
  run_layer(edit wires, 16, 2)
  run_layer(edit wires, 16, 1)
}

inline fn run_layer<n>(edit wires: [Row; n], run: Int, distance: Int) {
  for low in 0..n - distance {
    if is_compared(low, run, distance) {
      // One loop for both compiles to a third more instructions.
      a = wires[low]
      b = wires[low + distance]
      for k in 0..lanes { wires[low][k] = min(a[k], b[k]) }
      for k in 0..lanes { wires[low + distance][k] = max(a[k], b[k]) }
    }
  }
}

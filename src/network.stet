// Sorting networks that sort many pixels' values at once, one pixel in each vector lane.

// How many pixels are sorted side by side. A row is several vectors long, so that looking up a
// comparator costs little beside its work, and a burst's rows still fit the fastest cache.
pub const lanes = 128

// One frame's values for neighboring pixels.
pub type Row = [u16; lanes]

// Leaves the smaller value in row `low`, and the larger in row `high`.
data Comparator { low: u16, high: u16 } where low < high

// The most that the signed 16-bit integers of the output's map can count.
pub const max_inputs = 32_767

pub type InputCount = Int where 0 <= it <= max_inputs

// A series of compare-and-swap steps that depends only on the number of inputs.
pub type Network { pub readonly inputs: InputCount, comparators: List<Comparator> }

// Builds Batcher's odd-even merge sort, which merges sorted runs of 1, 2, 4... inputs. It leaves
// out the steps that reach past the last input, as if the missing inputs were larger than any
// other.
pub fn Network.new(inputs: InputCount) -> Network {
  var comparators = List<Comparator>(), run = 1
  while run < inputs {
    var distance = run
    while distance >= 1 {
      for low in 0..inputs - distance {
        if is_compared(low, run, distance) {
          comparators.push(Comparator { low: u16(low), high: u16(low + distance) })
        }
      }

      distance /= 2
    }

    run *= 2
  }

  Network { inputs, comparators }
}

// Whether merging two runs of this length compares input `low` with the one `distance` above it.
fn is_compared(low: Int, run: Int, distance: Int) -> Bool {
  is_same_merge = low / (2 * run) == (low + distance) / (2 * run)
  is_same_merge and (distance == run or low / distance % 2 == 1)
}

// Sorts each lane, so that its smallest value ends up in the first row.
pub simd fn Network.sort(self, edit rows: [Row]) {
  require rows.size == @inputs

  for comparator in @comparators {
    rows.edit_two(comparator.low, comparator.high, (edit low, edit high) => {
      for k in 0..lanes {
        (low[k], high[k]) = (min(low[k], high[k]), max(low[k], high[k]))
      }
    })
  }
}

// Why Batcher's odd-even merge sort sorts, on a plain list of any size. None of this is compiled.
//
// Write the two runs of a merge as a grid, in rows as long as a layer's distance. After that layer,
// the grid's rows and columns are in order, and no value is above any that's two rows further on.
// Each layer halves the rows' length and keeps that true, until one sorted column is left.
import ../network { Sortable }

// Leaves the smaller of two values at `low`, and the larger at `high`.
pub spec fn exchanged<T: Sortable>(xs: [T], low: Int, high: Int) -> [T] {
  claim result.size == xs.size
  claim is_permutation(result, xs)

  if 0 <= low < high < xs.size and xs[low] > xs[high] { xs.swapped(low, high) } else { xs }
}

// Whether a layer compares the value at `low` with the one `distance` above it.
pub spec fn compares(low: Int, run: Int, distance: Int) -> Bool {
  opaque

  low >= 0
    and run >= 1
    and distance >= 1
    and low / (2 * run) == (low + distance) / (2 * run)
    and (distance == run or low / distance % 2 == 1)
}

// The list after those of a layer's steps whose `low` is below `end`.
pub spec fn after_steps<T: Sortable>(xs: [T], run: Int, distance: Int, end: Int) -> [T] {
  decreases end
  claim result.size == xs.size
  claim is_permutation(result, xs)

  if end <= 0 { return xs }
  before = after_steps(xs, run, distance, end - 1)
  low = end - 1
  if compares(low, run, distance) { exchanged(before, low, low + distance) } else { before }
}

pub spec fn after_layer<T: Sortable>(xs: [T], run: Int, distance: Int) -> [T] {
  after_steps(xs, run, distance, xs.size - distance)
}

pub spec fn is_power_of_two(n: Int) -> Bool {
  decreases n
  claim if result { n >= 1 }

  n == 1 or (n > 1 and n % 2 == 0 and is_power_of_two(n / 2))
}

// Values past the end count as the largest, so the steps that are left out would change nothing.
pub spec fn padded<T: Sortable>(xs: [T], at: Int) -> T {
  if 0 <= at < xs.size { xs[at] } else { T.largest }
}

pub spec fn is_run_sorted<T: Sortable>(xs: [T], run: Int, number: Int) -> Bool {
  every j in number * run..number * run + run {
    every i in number * run..j { padded(xs, i) <= padded(xs, j) }
  }
}

pub spec fn are_runs_sorted<T: Sortable>(xs: [T], run: Int) -> Bool {
  opaque

  every number in 0..xs.size { is_run_sorted(xs, run, number) }
}

// A value in the grid of the merge with this number.
spec fn cell<T: Sortable>(xs: [T], grid: Grid, row: Int, column: Int) -> T {
  opaque

  padded(xs, (grid.number * grid.rows + row) * grid.width + column)
}

spec data Grid { number: Int, rows: Int, width: Int }

spec fn is_ordered<T: Sortable>(xs: [T], grid: Grid) -> Bool {
  opaque

  every r in 0..grid.rows {
    every c in 0..grid.width {
      every s in r..grid.rows {
        every d in 0..grid.width {
          if c <= d or r + 2 <= s { cell(xs, grid, r, c) <= cell(xs, grid, s, d) }
        }
      }
    }
  }
}

// No value takes part in two steps of one layer.
proof fn steps_are_apart(low: Int, run: Int, distance: Int) {
  claim not (compares(low, run, distance) and compares(low + distance, run, distance))
}

proof fn value_after_steps<T: Sortable>(xs: [T], run: Int, distance: Int, end: Int, at: Int) {
  require distance >= 1, at >= 0
  decreases end
  claim padded(after_steps(xs, run, distance, end), at)
    == if at < end and compares(at, run, distance) {
      min(padded(xs, at), padded(xs, at + distance))
    } else if 0 <= at - distance < end and compares(at - distance, run, distance) {
      max(padded(xs, at - distance), padded(xs, at))
    } else {
      padded(xs, at)
    }

  if end > 0 {
    low = end - 1
    value_after_steps(xs, run, distance, low, at)
    value_after_steps(xs, run, distance, low, low)
    value_after_steps(xs, run, distance, low, low + distance)
    steps_are_apart(low - distance, run, distance)
  }
}

spec fn Grid.fits(self, run: Int) -> Bool {
  @number >= 0 and @width >= 1 and @rows >= 2 and @rows % 2 == 0 and @rows * @width == 2 * run
}

// Whether the grid's layer compares this row with the next.
spec fn Grid.pairs(self, row: Int) -> Bool { 0 <= row < @rows - 1 and (@rows == 2 or row % 2 == 1) }

proof fn steps_pair_rows(grid: Grid, run: Int, row: Int, column: Int) {
  require grid.fits(run), -1 <= row < grid.rows, 0 <= column < grid.width

  spec low = (grid.number * grid.rows + row) * grid.width + column
  claim compares(low, run, grid.width) == grid.pairs(row)

  prove low == grid.number * (2 * run) + row * grid.width + column
  if row >= 0 {
    division_is_unique(low, 2 * run, grid.number, row * grid.width + column)
  }
}

proof fn cell_after_layer<T: Sortable>(xs: [T], grid: Grid, run: Int, row: Int, column: Int) {
  require grid.fits(run), 0 <= row < grid.rows, 0 <= column < grid.width
  claim cell(after_layer(xs, run, grid.width), grid, row, column)
    == if grid.pairs(row) {
      min(cell(xs, grid, row, column), cell(xs, grid, row + 1, column))
    } else if grid.pairs(row - 1) {
      max(cell(xs, grid, row - 1, column), cell(xs, grid, row, column))
    } else {
      cell(xs, grid, row, column)
    }

  at = (grid.number * grid.rows + row) * grid.width + column
  steps_pair_rows(grid, run, row, column)
  steps_pair_rows(grid, run, row - 1, column)
  value_after_steps(xs, run, grid.width, xs.size - grid.width, at)
}

// A merge's first layer finds two rows, which are its sorted runs.
proof fn runs_are_rows<T: Sortable>(xs: [T], grid: Grid, row: Int, c: Int, d: Int) {
  require grid.number >= 0, grid.rows == 2, are_runs_sorted(xs, grid.width)
  require 0 <= row < 2, 0 <= c <= d < grid.width
  claim cell(xs, grid, row, c) <= cell(xs, grid, row, d)

  number = grid.number * 2 + row
  prove is_run_sorted(xs, grid.width, number)
}

spec fn Grid.wider(self) -> Grid { Grid { number: @number, rows: @rows / 2, width: 2 * @width } }

proof fn cell_in_wider<T: Sortable>(xs: [T], grid: Grid, row: Int, column: Int) {
  require grid.rows % 2 == 0, row >= 0
  claim cell(xs, grid, row, column)
    == cell(xs, grid.wider(), row / 2, if row % 2 == 0 { column } else { grid.width + column })
}

// Each later layer finds the halves of the rows that the one before it left.
proof fn halves_are_rows<T: Sortable>(xs: [T], grid: Grid, r: Int, c: Int, s: Int, d: Int) {
  require grid.rows % 2 == 0, is_ordered(xs, grid.wider())
  require 0 <= c < grid.width, 0 <= d < grid.width
  claim if 0 <= r <= s < grid.rows
      and (r / 2 + 2 <= s / 2 or r % 2 < s % 2 or (r % 2 == s % 2 and c <= d)) {
    cell(xs, grid, r, c) <= cell(xs, grid, s, d)
  }

  // Both cells are in the wider grid, whose order settles it.
  if 0 <= r <= s {
    cell_in_wider(xs, grid, r, c)
    cell_in_wider(xs, grid, s, d)
  }
}

spec fn is_grid_ready<T: Sortable>(xs: [T], grid: Grid) -> Bool {
  if grid.rows == 2 { are_runs_sorted(xs, grid.width) } else { is_ordered(xs, grid.wider()) }
}

spec fn Grid.partner(self, row: Int) -> Int {
  if @pairs(row) { row + 1 } else if @pairs(row - 1) { row - 1 } else { row }
}

proof fn layer_orders_cells<T: Sortable>(
  xs: [T],
  grid: Grid,
  run: Int,
  r: Int,
  c: Int,
  s: Int,
  d: Int,
) {
  require grid.fits(run), is_grid_ready(xs, grid)
  require 0 <= r <= s < grid.rows, 0 <= c < grid.width, 0 <= d < grid.width, c <= d or r + 2 <= s

  spec after = after_layer(xs, run, grid.width)
  claim cell(after, grid, r, c) <= cell(after, grid, s, d)

  cell_after_layer(xs, grid, run, r, c)
  cell_after_layer(xs, grid, run, s, d)
  if grid.rows == 2 {
    runs_are_rows(xs, grid, 0, c, d)
    runs_are_rows(xs, grid, 1, c, d)
  } else {
    halves_are_rows(xs, grid, r, c, s, d)
    halves_are_rows(xs, grid, r, c, grid.partner(s), d)
    halves_are_rows(xs, grid, grid.partner(r), c, s, d)
    halves_are_rows(xs, grid, grid.partner(r), c, grid.partner(s), d)
  }
}

proof fn layer_orders_grid<T: Sortable>(xs: [T], grid: Grid, run: Int) {
  require grid.fits(run), is_grid_ready(xs, grid)

  spec after = after_layer(xs, run, grid.width)
  claim is_ordered(after, grid)

  prove every r in 0..grid.rows {
    every c in 0..grid.width {
      every s in r..grid.rows {
        every d in 0..grid.width {
          if c <= d or r + 2 <= s { cell(after, grid, r, c) <= cell(after, grid, s, d) }
        }
      }
    }
  } by {
    layer_orders_cells(xs, grid, run, r, c, s, d)
  }
}

proof fn one_column_is_sorted<T: Sortable>(xs: [T], grid: Grid) {
  require grid.width == 1, is_ordered(xs, grid)
  claim is_run_sorted(xs, grid.rows, grid.number)

  start = grid.number * grid.rows
  prove every j in start..start + grid.rows {
    every i in start..j { padded(xs, i) <= padded(xs, j) }
  } by {
    prove cell(xs, grid, i - start, 0) == padded(xs, i)
    prove cell(xs, grid, j - start, 0) == padded(xs, j)
  }
}

// What a merge of runs has achieved when its next layer has this distance, which is 0 at the end.
pub spec fn is_ready<T: Sortable>(xs: [T], run: Int, distance: Int) -> Bool {
  if distance == run {
    are_runs_sorted(xs, run)
  } else if distance <= 0 {
    are_runs_sorted(xs, 2 * run)
  } else {
    are_grids_ordered(xs, run / distance, 2 * distance)
  }
}

spec fn are_grids_ordered<T: Sortable>(xs: [T], rows: Int, width: Int) -> Bool {
  opaque

  every number in 0..xs.size { is_ordered(xs, Grid { number, rows, width }) }
}

proof fn powers_divide(small: Int, large: Int) {
  require is_power_of_two(small), is_power_of_two(large), small <= large
  decreases small
  claim large / small * small == large

  if small > 1 { powers_divide(small / 2, large / 2) }
}

pub proof fn layer_makes_progress<T: Sortable>(xs: [T], run: Int, distance: Int) {
  require is_power_of_two(run), is_power_of_two(distance), distance <= run
  require is_ready(xs, run, distance)

  spec after = after_layer(xs, run, distance)
  claim is_ready(after, run, distance / 2)

  powers_divide(distance, run)
  rows = 2 * (run / distance)
  prove every number in 0..xs.size {
    is_ordered(after, Grid { number, rows, width: distance })
  } by {
    layer_orders_grid(xs, Grid { number, rows, width: distance }, run)
  }

  if distance == 1 {
    prove every number in 0..xs.size { is_run_sorted(after, 2 * run, number) } by {
      one_column_is_sorted(after, Grid { number, rows, width: distance })
    }
  }
}

pub spec fn is_ascending<T: Ordered + Exact>(xs: [T]) -> Bool {
  every j in 0..xs.size {
    every i in 0..j { xs[i] <= xs[j] }
  }
}

pub proof fn one_run_is_all<T: Sortable>(xs: [T], run: Int) {
  require are_runs_sorted(xs, run), xs.size <= run
  claim is_ascending(xs)
}

// A list that's padded with the largest value can be sorted, and then cut back to its size.
pub proof fn padding_stays_last<T: Sortable>(xs: [T], loaded: [T], sorted: [T]) {
  require xs.size <= loaded.size, every at in 0..loaded.size { loaded[at] == padded(xs, at) }
  require sorted.size == loaded.size, is_ascending(sorted), is_permutation(sorted, loaded)
  decreases loaded.size
  claim is_ascending(sorted[..xs.size]) and is_permutation(sorted[..xs.size], xs)

  if loaded.size > xs.size {
    last = loaded.size - 1

    // Both lists end with the padding, so they still match without it.
    prove sorted[last] == T.largest
    padding_stays_last(xs, loaded[..last], sorted[..last])
  }
}

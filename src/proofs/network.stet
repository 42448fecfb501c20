// Ties the rows and the list of comparators to batcher.stet's plain lists.
part of network

// Whether these steps take every input whose groups are sorted as far as a layer.
spec fn lead_to<T: Sortable>(
  comparators: [Comparator],
  inputs: Int,
  run: Int,
  distance: Int,
) -> Bool {
  every xs: List<T> {
    if has_sorted_groups(xs, inputs) { is_ready(applied(comparators, xs), run, distance) }
  }
}

proof fn lanes_are_exchanged<T: Sortable>(before: [Row<T>], after: [Row<T>], low: Int, high: Int) {
  require 0 <= low < high < before.size, after.size == before.size
  require every k in 0..lanes {
    after[low][k] == min(before[low][k], before[high][k])
      and after[high][k] == max(before[low][k], before[high][k])
  }

  require every at in 0..before.size { at == low or at == high or after[at] == before[at] }
  claim every k in 0..lanes {
    lane(after, k) == batcher.exchanged(lane(before, k), low, high)
  }
}

spec fn are_groups_sorted<T: Sortable>(xs: [T], end: Int) -> Bool {
  every j in 0..min(end, xs.size) {
    every i in j - j % group_size..j { xs[i] <= xs[j] }
  }
}

spec fn has_groups_sorted_below<T: Sortable>(rows: [Row<T>], original: [Row<T>], end: Int) -> Bool {
  every k in 0..lanes {
    are_groups_sorted(lane(rows, k), end) and is_permutation(lane(rows, k), lane(original, k))
  }
}

proof fn one_more_group<T: Sortable>(
  original: [Row<T>],
  before: [Row<T>],
  after: [Row<T>],
  start: Int,
) {
  spec end = min(start + group_size, before.size)

  require 0 <= start < before.size, start % group_size == 0, after.size == before.size
  require has_groups_sorted_below(before, original, start)
  require is_sorted_from(after[start..end], before[start..end])
  require every at in 0..before.size { start <= at < end or after[at] == before[at] }

  claim has_groups_sorted_below(after, original, start + group_size)

  prove every k in 0..lanes {
    are_groups_sorted(lane(after, k), start + group_size)
      and is_permutation(lane(after, k), lane(before, k))
  } by {
    was = lane(before, k)
    prove was == was[..start] + lane(before[start..end], k) + was[end..]
    prove lane(after, k) == was[..start] + lane(after[start..end], k) + was[end..]
  }
}

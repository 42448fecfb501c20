// Why trimming keeps a pixel within the range of its clean values, and why a pattern cancels.
part of model

// A sorted list has more than `at` values up to the one at `at`, and the rest from there on.
proof fn rank_is_counted<T: Ordered + Plain>(xs: [T], at: Int, low: T, high: T) {
  require is_ascending(xs), 0 <= at < xs.size

  spec strays = xs.count(x => x < low or x > high)
  claim if xs[at] < low { strays > at }
  claim if xs[at] > high { strays >= xs.size - at }
}

proof fn specks_are_trimmed(clean: [u16], specks: [u16], low: u16, high: u16, rules: Rules) {
  require clean.size + specks.size <= max_inputs, specks.size <= rules.trim
  require every value in clean { value >= rules.saturation or low <= value <= high }
  claim every value in kept(clean + specks, rules) { low <= value <= high }

  prove clean.filter(value => value < rules.saturation).count(x => x < low or x > high) == 0

  strays_are_trimmed((clean + specks).filter(value => value < rules.saturation), low, high, rules)
}

proof fn strays_are_trimmed<T: Ordered + Plain>(usable: [T], low: T, high: T, rules: Rules) {
  require usable.size <= max_inputs, usable.count(x => x < low or x > high) <= rules.trim
  claim every value in trimmed(usable, rules) { low <= value <= high }

  sorted = usable.sorted()
  prove every at in rules.trim..sorted.size - rules.trim { low <= sorted[at] <= high } by {
    rank_is_counted(sorted, at, low, high)
  }
}

proof fn mean_is_in_range(xs: [u16], low: u16, high: u16) {
  require xs.size > 0, every x in xs { low <= x <= high }
  claim 256 * low <= mean(xs.sum(), xs.size) <= 256 * high
}

proof fn corrected_mean_is_in_range(xs: [Corrected], low: Corrected, high: Corrected) {
  require xs.size > 0, every x in xs { low <= x <= high }
  claim low <= rounded(xs.sum(), xs.size) <= high
}

proof fn usable_values_are_reordered(xs: [Corrected?], ys: [Corrected?]) {
  require is_permutation(xs, ys)
  claim is_permutation(xs.filter_map(x => x), ys.filter_map(x => x))

  permutation_map(xs.filter(x => x is not none), ys.filter(x => x is not none), x => x else 0)

  // Those are the two lists in the claim.
  filtering_can_come_first(xs)
  filtering_can_come_first(ys)
}

proof fn filtering_can_come_first(xs: [Corrected?]) {
  decreases xs.size
  claim xs.filter_map(x => x) == xs.filter(x => x is not none).map(x => x else 0)

  if xs.size > 0 { filtering_can_come_first(xs[..xs.size - 1]) }
}

spec fn are_above(xs: [u16], ys: [u16], pattern: u16) -> Bool {
  ys.size == xs.size and every at in 0..xs.size { ys[at] == xs[at] + pattern }
}

proof fn usable_values_are_raised(values: [u16], raised: [u16], pattern: u16, saturation: u16) {
  require raised.size == values.size
  require every at in 0..values.size { is_raised(values[at], raised[at], pattern, saturation) }
  decreases values.size
  claim are_above(values.filter(x => x < saturation), raised.filter(x => x < saturation), pattern)

  last = values.size - 1
  if last >= 0 {
    usable_values_are_raised(values[..last], raised[..last], pattern, saturation)
  }
}

spec fn plus(value: u16, pattern: u16) -> u16 { u16(min(value + pattern, 65_535)) }

proof fn sorted_values_are_raised(values: [u16], raised: [u16], pattern: u16, saturation: u16) {
  require values.size <= max_inputs, raised.size == values.size
  require every at in 0..values.size { is_raised(values[at], raised[at], pattern, saturation) }

  spec xs = values.filter(x => x < saturation)
  spec ys = raised.filter(x => x < saturation)
  claim are_above(xs.sorted(), ys.sorted(), pattern)

  usable_values_are_raised(values, raised, pattern, saturation)
  sorting_keeps_the_pattern(xs, ys, pattern)
}

proof fn sorting_keeps_the_pattern(xs: [u16], ys: [u16], pattern: u16) {
  require xs.size <= max_inputs, are_above(xs, ys, pattern)
  claim are_above(xs.sorted(), ys.sorted(), pattern)

  prove ys == xs.map(x => plus(x, pattern))

  permutation_map(xs.sorted(), xs, x => plus(x, pattern))
  prove is_ascending(xs.sorted().map(x => plus(x, pattern)))
  prove ys.sorted() == xs.sorted().map(x => plus(x, pattern))
  prove every x in xs.sorted() { x + pattern <= 65_535 }
}

proof fn mean_is_raised(xs: [u16], ys: [u16], pattern: u16) {
  require are_above(xs, ys, pattern)
  claim if xs.size > 0 {
    mean(ys.sum(), ys.size) == mean(xs.sum(), xs.size) + 256 * pattern
  }

  prove ys.sum() == xs.sum() + pattern * xs.size
}

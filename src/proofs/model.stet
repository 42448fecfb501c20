// Why trimming keeps a pixel within the range of its clean values.
part of model

// A sorted list has more than `at` values up to the one at `at`, and the rest from there on.
proof fn rank_is_counted(xs: [u16], at: Int, low: u16, high: u16) {
  require is_ascending(xs), 0 <= at < xs.size

  spec strays = xs.count(x => x < low or x > high)
  claim if xs[at] < low { strays > at }
  claim if xs[at] > high { strays >= xs.size - at }
}

proof fn specks_are_trimmed(clean: [u16], specks: [u16], low: u16, high: u16, rules: Rules) {
  require clean.size + specks.size <= max_inputs, specks.size <= rules.trim
  require every value in clean { value >= rules.saturation or low <= value <= high }
  claim every value in kept(clean + specks, rules) { low <= value <= high }

  usable = (clean + specks).filter(value => value < rules.saturation)
  sorted = usable.sorted()
  prove clean.filter(value => value < rules.saturation).count(x => x < low or x > high) == 0
  prove usable.count(x => x < low or x > high) <= specks.size
  prove every at in rules.trim..sorted.size - rules.trim { low <= sorted[at] <= high } by {
    rank_is_counted(sorted, at, low, high)
  }
}

proof fn mean_is_in_range(xs: [u16], low: u16, high: u16) {
  require xs.size > 0, every x in xs { low <= x <= high }
  claim 256 * low <= mean(xs.sum(), xs.size) <= 256 * high
}

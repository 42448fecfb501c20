// Why averaging sorted rows gives what model.stet does.
part of average

// Whether just the first `usable` values are below the limit. That's the saturation level for
// values as they were shot, and `discarded` for corrected ones.
spec fn splits_at<T: Sortable>(xs: [T], limit: T, usable: Int) -> Bool {
  0 <= usable <= xs.size and every at in 0..xs.size { (xs[at] < limit) == (at < usable) }
}

spec fn usable_count<T: Sortable>(xs: [T], limit: T) -> Int { xs.count(value => value < limit) }

proof fn usable_values_come_first<T: Sortable>(xs: [T], limit: T) {
  require is_ascending(xs)
  decreases xs.size
  claim splits_at(xs, limit, usable_count(xs, limit))
  claim xs.filter(value => value < limit) == xs[..usable_count(xs, limit)]

  if xs.size > 0 { usable_values_come_first(xs[..xs.size - 1], limit) }
}

// What's left of a sorted lane's rows below `end`, without the unusable values and the extremes.
spec fn middle<T: Sortable>(xs: [T], limit: T, rules: Rules, end: Int) -> [T] {
  stop = min(end, usable_count(xs, limit) - rules.trim)
  if stop <= rules.trim { [] } else { xs[rules.trim..stop] }
}

spec fn kept_of_sorted<T: Sortable>(xs: [T], limit: T, rules: Rules) -> [T] {
  left = middle(xs, limit, rules, xs.size)
  if left.size < rules.min_frames { [] } else { left }
}

// Discarding values after the sort leaves the same ones as discarding them before it.
proof fn sorting_can_come_first<T: Sortable>(values: [T], xs: [T], limit: T, rules: Rules) {
  require is_ascending(xs), is_permutation(xs, values), values.size <= network.max_inputs
  claim model.trimmed(values.filter(value => value < limit), rules)
    == kept_of_sorted(xs, limit, rules)

  usable_values_come_first(xs, limit)
  permutation_filter(xs, values, value => value < limit)
  prove values.filter(value => value < limit).sorted() == xs[..usable_count(xs, limit)]
}

spec fn adds_up(values: [u16], sum: Int, count: Int) -> Bool {
  sum == values.sum() and count == values.size and sum <= 65_535 * count
}

spec fn adds_up_corrected(values: [Corrected], sum: Int, count: Int) -> Bool {
  sum == values.sum() and count == values.size and sum.abs() <= max_corrected * count
}

proof fn middle_grows<T: Sortable>(xs: [T], limit: T, rules: Rules, at: Int) {
  require is_ascending(xs), rules.trim <= at < xs.size - rules.trim

  spec before = middle(xs, limit, rules, at)
  spec after = middle(xs, limit, rules, at + 1)
  claim after == if xs[at + rules.trim] < limit { before + [xs[at]] } else { before }
  claim after.size <= xs.size
}

proof fn too_few_are_left(xs: [u16], rules: Rules) {
  require xs.size <= network.max_inputs
  require every at in 0..=xs.size - rules.frames_needed() { xs[at] >= rules.saturation }
  claim model.kept(xs, rules).size == 0

  skipped = max(xs.size - rules.frames_needed() + 1, 0)

  // Only the rows that weren't looked at can be usable.
  prove usable_count(xs, u16(rules.saturation)) <= xs.size - skipped
}

// The float that `mean` cuts off is strictly between the right answer and the next integer.
proof fn floats_round_as_integers(sum: u32, count: u16, quotient: u32, remainder: u16) {
  require 1 <= count <= network.max_inputs, quotient <= max_mean
  require 2 * count * quotient + remainder == 512 * sum + count, remainder < 2 * count

  spec float = F64(sum) * (256.0 / F64(count)) + (0.5 + 1.0 / 131_072.0)
  claim float.to_int_clamped(0, max_mean) == quotient

  prove (float - F64(quotient) - F64(remainder) / (2.0 * F64(count)) - 1.0 / 131_072.0).abs()
    <= 1e-6
  prove 0.0 <= F64(remainder) / (2.0 * F64(count)) <= 0.999_985
  prove 0.000_001 <= float - F64(quotient) <= 0.999_999
}

// Why averaging sorted rows gives what model.stet does.
part of average

// Whether just the first `usable` values are below the saturation level.
spec fn splits_at(xs: [u16], saturation: u16, usable: Int) -> Bool {
  0 <= usable <= xs.size and every at in 0..xs.size { (xs[at] < saturation) == (at < usable) }
}

spec fn usable_count(xs: [u16], rules: Rules) -> Int { xs.count(value => value < rules.saturation) }

proof fn usable_values_come_first(xs: [u16], rules: Rules) {
  require is_ascending(xs)
  decreases xs.size
  claim splits_at(xs, rules.saturation, usable_count(xs, rules))
  claim xs.filter(value => value < rules.saturation) == xs[..usable_count(xs, rules)]

  if xs.size > 0 { usable_values_come_first(xs[..xs.size - 1], rules) }
}

// What's left of a sorted lane's rows below `end`, without the unusable values and the extremes.
spec fn middle(xs: [u16], rules: Rules, end: Int) -> [u16] {
  stop = min(end, usable_count(xs, rules) - rules.trim)
  if stop <= rules.trim { [] } else { xs[rules.trim..stop] }
}

spec fn kept_of_sorted(xs: [u16], rules: Rules) -> [u16] {
  left = middle(xs, rules, xs.size)
  if left.size < rules.min_frames { [] } else { left }
}

// Discarding values after the sort leaves the same ones as discarding them before it.
proof fn sorting_can_come_first(values: [u16], xs: [u16], rules: Rules) {
  require is_ascending(xs), is_permutation(xs, values), values.size <= network.max_inputs
  claim model.kept(values, rules) == kept_of_sorted(xs, rules)

  usable_values_come_first(xs, rules)
  permutation_filter(xs, values, value => value < rules.saturation)
  prove values.filter(value => value < rules.saturation).sorted() == xs[..usable_count(xs, rules)]
}

spec fn adds_up(values: [u16], sum: Int, count: Int) -> Bool {
  sum == values.sum() and count == values.size and sum <= 65_535 * count
}

proof fn middle_grows(xs: [u16], rules: Rules, at: Int) {
  require is_ascending(xs), rules.trim <= at < xs.size - rules.trim

  spec before = middle(xs, rules, at)
  spec after = middle(xs, rules, at + 1)
  spec is_kept = xs[at + rules.trim] < rules.saturation
  claim after.size == before.size + Int(is_kept)
  claim after.sum() == before.sum() + if is_kept { xs[at] } else { 0 }
  claim after.size <= xs.size and after.sum() <= 65_535 * xs.size
}

proof fn too_few_are_left(xs: [u16], rules: Rules) {
  require xs.size <= network.max_inputs
  require every at in 0..=xs.size - rules.frames_needed() { xs[at] >= rules.saturation }
  claim model.kept(xs, rules).size == 0

  skipped = max(xs.size - rules.frames_needed() + 1, 0)

  // Only the rows that weren't looked at can be usable.
  prove usable_count(xs, rules) <= xs.size - skipped
}

// The float that `mean` cuts off is strictly between the right answer and the next integer.
proof fn floats_round_as_integers(sum: u32, count: u16, quotient: u32, remainder: u16) {
  require 1 <= count <= network.max_inputs, quotient <= max_mean
  require 2 * count * quotient + remainder == 512 * sum + count, remainder < 2 * count

  spec float = F64(sum) * (256.0 / F64(count)) + (0.5 + 1.0 / 131_072.0)
  claim float.to_int_clamped(0, max_mean) == quotient

  prove (float - F64(quotient) - F64(remainder) / (2.0 * F64(count)) - 1.0 / 131_072.0).abs()
    <= 1e-6
  prove 0.0 <= F64(remainder) / (2.0 * F64(count)) <= 0.999_985
  prove 0.000_001 <= float - F64(quotient) <= 0.999_999
}

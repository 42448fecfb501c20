// The slow and obvious version that the tests compare the program with. It's written from the rules
// in README.md, and calls none of the program's code.
import ./average { Rules }

pub data Average { count: Int, mean: Int }

// Takes one pixel's values from the frames that cover it.
pub fn average_of(values: [u16], rules: Rules) -> Average? {
  usable = values.filter(value => value < rules.saturation).sorted()
  count = usable.size - 2 * rules.trim
  if count < rules.min_frames { return none }
  sum = usable[rules.trim..rules.trim + count].sum(value => Int(value))
  Average { count, mean: (2 * 256 * sum + count) / (2 * count) }
}

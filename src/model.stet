// README.md's rules for one pixel, with a plain sort. The claims compare the program with these, so
// they call none of its code. None of this is compiled.
import ./average { Rules }

// The values that are averaged, out of all that one burst has for a pixel. It's empty if there are
// too few.
pub spec fn kept(values: [u16], rules: Rules) -> [u16] {
  usable = values.filter(value => value < rules.saturation).sorted()
  if usable.size - 2 * rules.trim < rules.min_frames { return [] }
  usable[rules.trim..usable.size - rules.trim]
}

// In 256ths of a count, with halves rounded up. It's 0 if there are no values.
pub spec fn mean(sum: Int, count: Int) -> Int {
  if count <= 0 { 0 } else { (2 * 256 * sum + count) / (2 * count) }
}

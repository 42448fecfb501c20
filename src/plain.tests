// The slow and obvious version that the tests compare the program with. It's written from the rules
// in README.md, and calls none of the program's code.
import ./average { Rules }
import ./pgm { Shape }
import ./shift { Offset }

pub data Average { count: Int, mean: Int }

// Takes one pixel's values from the frames that cover it.
pub fn average_of(values: [u16], rules: Rules) -> Average? {
  usable = values.filter(value => value < rules.saturation).sorted()
  count = usable.size - 2 * rules.trim
  if count < rules.min_frames { return none }
  sum = usable[rules.trim..rules.trim + count].sum(value => Int(value))
  Average { count, mean: (2 * 256 * sum + count) / (2 * count) }
}

// Returns what a shifted frame has for a pixel of the picture, or none if it doesn't cover it.
pub fn sample_at(frame: [u16], shape: Shape, offset: Offset, pixel: Int) -> u16? {
  x = pixel % shape.width + offset.dx
  y = pixel / shape.width + offset.dy
  if 0 <= x < shape.width and 0 <= y < shape.height { frame[y * shape.width + x] } else { none }
}

// The slow and obvious version that the tests compare the program with. It's written from the rules
// in README.md, and calls none of the program's code.
import ./average { Rules }
import ./pgm { Shape }
import ./shift { Offset }

pub data Average { count: Int, mean: Int }

// Takes one pixel's values from the frames that cover it.
pub fn average_of(values: [u16], rules: Rules) -> Average? {
  usable = values.filter(value => value < rules.saturation)
  trimmed_average(usable.map(value => 256 * Int(value)), rules)
}

// Takes usable values, in 256ths.
pub fn trimmed_average(values: [Int], rules: Rules) -> Average? {
  count = values.size - 2 * rules.trim
  if count < rules.min_frames { return none }
  Average { count, mean: rounded(values.sorted()[rules.trim..rules.trim + count].sum(), count) }
}

// Returns what a shifted frame has for a pixel of the picture, or none if it doesn't cover it.
pub fn sample_at(frame: [u16], shape: Shape, offset: Offset, pixel: Int) -> u16? {
  x = pixel % shape.width + offset.dx
  y = pixel / shape.width + offset.dy
  if 0 <= x < shape.width and 0 <= y < shape.height { frame[y * shape.width + x] } else { none }
}

// A frame, with its exposure in thousandths of a second.
pub data Shot { samples: List<u16>, millis: Int, offset: Offset }

// A marked pixel has no value.
pub data Pixel { value: Int?, count: Int }

pub fn combine(shots: [Shot], shape: Shape, rules: Rules, black: Int) -> List<Pixel> {
  times = Set.of(shots.map(shot => shot.millis)).keys().sorted().reversed()
  List.filled_by(shape.width * shape.height, pixel => {
    for millis in times {
      values = shots.filter_map(shot => {
        if shot.millis == millis {
          sample_at(shot.samples, shape, shot.offset, pixel)
        } else {
          none
        }
      })

      found = average_of(values, rules) else continue
      gain = rounded(times[0] * 65_536, millis)
      return Pixel { value: rounded((found.mean - 256 * black) * gain, 65_536), count: found.count }
    }

    Pixel { value: none, count: 0 }
  })
}

// Divides, and rounds halves up.
fn rounded(above: Int, below: Int) -> Int { (2 * above + below).floor_div(2 * below) }

// The preview: an 8-bit PGM of the picture, on a fixed logarithmic scale.
part proofs/preview

import ./average { fractions }
import ./exposure
import ./model
import ./pgm { Shape }

// Where everything goes in the file, so that bands can be written in any order.
pub type Layout { pub readonly header: Text }

pub fn Layout.new(shape: Shape) -> Layout { Layout { header: header(shape) } }

pub fn Layout.grey_at(self, pixel: Int) -> Int { @header.size + pixel }

fn header(shape: Shape) -> Text {
  "P5\n# Eclipse Frame Stacker preview\n{shape.width} {shape.height}\n255\n"
}

// Whether a file that starts with these bytes is a preview. Frames are PGMs too, so only this
// exact header counts.
pub fn is_preview(start: [u8]) -> Bool {
  claim if result { start.starts_with("P5\n# Eclipse Frame Stacker preview\n") }

  found = pgm.parse_header(start) catch _ { return false }
  start.starts_with(header(found.shape))
}

const marked_grey = 255
const brightest_grey = 254

// Each doubling is ten greys. These are where the last nine begin, in the doubling from 2^33, which
// holds the brightest grey: 2^(33 + n/10), rounded up.
const tenths = [
  9_206_463_941,
  9_867_243_736,
  10_575_449_984,
  11_334_486_648,
  12_148_002_000,
  13_019_906_167,
  13_954_389_914,
  14_955_944_796,
  16_029_384_739,
]

inline fn grey(stored: Int) -> u8 {
  claim never panics
  claim model.is_grey_of(stored, result)
  claim (result == 255) == (stored == model.marked().value)

  found = unmarked_grey(stored)

  // The value reaches this grey, and not the next.
  proof start_is_exact(stored, found)
  proof start_is_exact(stored, found + 1)
  if stored == exposure.marked { marked_grey } else { found }
}

// Rule 8.
pub proof fn brighter_is_never_darker(dim: Int, bright: Int) {
  require model.marked().value < dim <= bright <= Int.max_value()
  claim grey(dim) <= grey(bright)
}

inline fn unmarked_grey(stored: Int) -> u8 {
  claim result <= 254 and start_of(result) <= 256 + max(stored, 0)
  claim result == 254 or 256 + max(stored, 0) < start_of(result + 1)

  // This is 1 + b, in 256ths. Floats could round it across the start of a grey.
  var level = stored.clamp(0, (1 << 34) - 1 - fractions) + fractions, reached = 250

  // It's doubled until it reaches 2^33, in fixed steps, since vectors can't count leading zeros.
  for doublings in [16, 8, 4, 2, 1] {
    has_room = level < 1 << (34 - doublings)
    level = if has_room { level << doublings } else { level }
    reached -= if has_room { 10 * doublings } else { 0 }
  }

  for start in tenths { reached += Int(level >= start) }
  u8(min(reached, brightest_grey))
}

// Takes a stretch of the picture as it's written to the FITS file.
pub simd fn shade(picture: [u8], edit greys: [u8]) {
  require picture.size == 8 * greys.size
  claim every at in 0..greys.size {
    model.is_grey_of(Int.wrap(picture.load_be64(8 * at)), greys[at])
  }

  for at in 0..greys.size { greys[at] = grey(Int.wrap(picture.load_be64(8 * at))) }
}

// Brings a frame into line with the picture. Pixels are numbered row by row, from the top left.
import ./average
import ./model
import ./pgm { Shape }

// The picture's pixel (x, y) is the frame's pixel (x + dx, y + dy).
pub data Offset { dx: i32, dy: i32 }

// How far the number of a frame's pixel is from the picture's, wherever the frame covers it.
pub fn Offset.distance(self, shape: Shape) -> Int { Int(@dy) * shape.width + @dx }

// Fills `samples` with the frame's big-endian u16s for the picture's pixels from `first` on. Those
// that the frame doesn't cover, or that are past the picture's end, become `average.outside`.
// `read_from` has to fill its slice with the frame's own samples, starting at a pixel of the frame.
pub fn align<E>(
  shape: Shape,
  offset: Offset,
  first: Size,
  edit samples: [u8],
  read_from: fn(Size, edit [u8]) fails E,
) {
  require samples.size % 2 == 0

  // Every pixel's number moves by the same amount, so a single read puts all the rows in place.
  count = samples.size / 2
  source = first + offset.distance(shape)
  present = overlap(count, source, shape.area())
  if present.start < present.end {
    read_from(source + present.start, edit samples[2 * present.start..2 * present.end])
  }

  // That also brought in the ends of neighboring rows, which are overwritten here.
  proof sources_move_together(shape, offset, first, count)
  blank_outside(shape, offset, first, edit samples)
}

proof fn sources_move_together(shape: Shape, offset: Offset, first: Size, count: Size) {
  spec moved = first + offset.dy * shape.width + offset.dx
  claim every i in 0..count {
    if model.source(shape, offset, first + i) is some(source) {
      source == moved + i and 0 <= source < shape.width * shape.height
    }
  }
}

inline fn blank_outside(shape: Shape, offset: Offset, first: Size, edit samples: [u8]) {
  claim every i in 0..samples.size / 2 {
    samples.load_be16(2 * i) == blanked(shape, offset, first + i, (old samples).load_be16(2 * i))
  }

  count = samples.size / 2
  rows = overlap(shape.height, offset.dy, shape.height)
  var at = 0, x = first % shape.width, y = first / shape.width
  while at < count {
    invariant 0 <= at <= count and 0 <= x < shape.width and y >= 0
    invariant at == count or first + at == y * shape.width + x

    // The samples before `at` are finished, and the rest are untouched.
    invariant every i in 0..at {
      samples.load_be16(2 * i) == blanked(shape, offset, first + i, (old samples).load_be16(2 * i))
    }

    invariant every i in 2 * at..samples.size { samples[i] == (old samples)[i] }

    size = min(shape.width - x, count - at)
    edit row = samples[2 * at..2 * (at + size)]
    if rows.start <= y < rows.end {
      columns = overlap(size, x + offset.dx, shape.width)
      mark_outside(edit row[..2 * columns.start])
      mark_outside(edit row[2 * columns.end..])
    } else {
      mark_outside(edit row)
    }

    (at, x, y) = (at + size, 0, y + 1)
  }
}

spec fn blanked(shape: Shape, offset: Offset, pixel: Int, sample: u16) -> u16 {
  if model.source(shape, offset, pixel) is none { average.outside } else { sample }
}

data Span { start: Int, end: Int }

// Returns the positions below `count` that land in `0..limit` when they're moved by `shift`.
fn overlap(count: Size, shift: Int, limit: Int) -> Span {
  require limit >= 0
  claim 0 <= result.start <= result.end <= count
  claim every at in 0..count {
    (result.start <= at < result.end) == (0 <= at + shift < limit)
  }

  Span { start: (-shift).clamp(0, count), end: (limit - shift).clamp(0, count) }
}

// Both bytes of `average.outside` are 0xff. Most calls have nothing to mark.
inline fn mark_outside(edit samples: [u8]) {
  if not samples.is_empty() { samples.fill(0xff) }
}

expect average.outside == 0xffff

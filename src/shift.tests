import ./average { outside }
import ./plain

// Aligns a frame in which each sample is its own pixel's number.
fn aligned(shape: Shape, offset: Offset, first: Size, count: Size) -> List<u16> {
  var samples = List.filled(2 * count, u8(0x77))
  align(shape, offset, first, edit samples, (start, edit into) => {
    expect start + into.size / 2 <= shape.area()
    for at in 0..into.size / 2 { into.store_be16(2 * at, u16(start + at)) }
  })

  List.filled_by(count, at => samples.load_be16(2 * at))
}

const small = Shape { width: 3, height: 2 }

test "a shift doesn't wrap around the frame's edges" {
  expect aligned(small, Offset { dx: 1, dy: 0 }, 0, 6) == [1, 2, outside, 4, 5, outside]
  expect aligned(small, Offset { dx: -1, dy: 1 }, 0, 6)
    == [outside, 3, 4, outside, outside, outside]
}

test "the farthest offsets cover nothing" {
  offset = Offset { dx: each(i32.min_value(), 0, i32.max_value()), dy: each(-2, i32.max_value()) }
  expect aligned(small, offset, 0, 6) == [outside; 6]
  huge = Shape { width: i32.max_value(), height: 1 }
  expect aligned(huge, Offset { ..offset, dy: i32.min_value() }, 5, 2) == [outside; 2]
}

test "every stretch of every small frame matches the plain version" {
  shape = Shape { width: each(1..=4), height: each(1..=3) }
  offset = Offset { dx: i32(each(-5..=5)), dy: i32(each(-4..=4)) }
  frame = List.filled_by(shape.area(), pixel => u16(pixel))
  covered = List.filled_by(frame.size, at => plain.sample_at(frame, shape, offset, at) else outside)
  expected = covered + [outside; 5]
  for first in 0..expected.size {
    for end in first..=expected.size {
      expect aligned(shape, offset, first, end - first) == expected[first..end]
    }
  }
}
